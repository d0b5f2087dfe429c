#!/usr/bin/env python3
# Deals and unblinds a large study: 10,000 small files, a few big ones, and 1,000 labels.
import collections
import csv
import os
import subprocess

from studies import PROGRAM, Study, read

REVIEWERS = ["ann", "bob", "cy", "dee", "eve", "fay", "gus"]

clean = {f"f{n % 9}/batch{n % 11}/{n}.jpg": str(n).encode() for n in range(10_000)}
clean["f0/big.jpg"] = os.urandom(30_000_000)
labeled = {
    "f0/labeled.jpg": bytes(30_000_000) + "FORMULA-0999".encode("utf-16-le"),
    "f0/escaped.jpg": b"&#70;&&amp;" * 2_000_000 + b"&#" + b"0" * 8_000_000 + b"70;ormula-0999",
}
study = Study("tablets", clean | labeled, labels=[f"Formula-{n:04}" for n in range(1000)])

# Padded to the size of the big file, the copies would take a terabyte.
report = study.deal("--exact", reviewers=REVIEWERS, reviews=3, repeats=50)
assert "10,001 samples dealt, 2 held back" in report, report
assert "escaped.jpg: it has Formula-0999 at byte 22000000" in report, report


# Each reviewer's grade is the size and the start of the copy, so it shows which sample it was for.
def grade_of(contents):
    return f"{len(contents)} bytes from {contents[:8].hex()}"


for reviewer in REVIEWERS:
    folder = f"{study.out}/{reviewer}"
    with open(f"{folder}/grades.csv") as blank, open(f"{reviewer}.csv", "w") as sheet:
        sheet.write("code,grade\n")
        for row in csv.DictReader(blank):
            grade = grade_of(read(f"{folder}/{row['code']}.jpg"))
            sheet.write(f"{row['code']},{grade}\n")

sheets = [f"{reviewer}.csv" for reviewer in REVIEWERS]
results = subprocess.check_output([PROGRAM, "unblind", study.key_path, *sheets], text=True)
rows = list(csv.DictReader(results.splitlines()))
assert len(rows) == 3 * len(clean) + 50 * len(REVIEWERS)

panels = collections.defaultdict(set)
shares = collections.defaultdict(collections.Counter)
for row in rows:
    assert row["grade"] == grade_of(clean[row["sample"]]), row
    panels[row["sample"]].add(row["reviewer"])
    if not row["repeat_of"]:
        folders = row["sample"].split("/")[:-1]
        for depth in range(len(folders) + 1):
            shares[tuple(folders[:depth])][row["reviewer"]] += 1

assert panels.keys() == clean.keys() and all(len(panel) == 3 for panel in panels.values())
for folder, share in shares.items():
    counts = [share[reviewer] for reviewer in REVIEWERS]
    assert max(counts) - min(counts) <= 1, (folder, counts)
