#!/usr/bin/env python3
# Pads samples of very different sizes, and checks that the real file system can't tell them apart.
import csv
import os
import subprocess

with open("labels.txt", "w") as file:
    file.write("formula-placebo\n")

for kind in ["jpg", "png", "tif"]:
    os.mkdir(kind)
    samples = {f"{size}.{kind}": os.urandom(size) for size in [0, 100, 70_000, 1_000_000]}
    for name, contents in samples.items():
        with open(f"{kind}/{name}", "wb") as file:
            file.write(contents)

    arguments = f"deal {kind} --out out-{kind} --key key-{kind}.csv --labels labels.txt"
    arguments += " --reviewers ann,bob --reviews 2 --repeats 4"
    subprocess.check_output([os.environ["PROGRAM"], *arguments.split()])
    with open(f"key-{kind}.csv") as file:
        key = list(csv.DictReader(file))

    copies = set()
    for row in key:
        with open(f"out-{kind}/{row['reviewer']}/{row['code']}.{kind}", "rb") as file:
            contents = file.read()
            assert contents.startswith(samples[row["sample"]]) and len(contents) == 1_254_096, row
            copies.add(contents)

            # A hole would show where the sample ends, and so how large it is.
            assert os.lseek(file.fileno(), 0, os.SEEK_HOLE) == len(contents), row

    assert len(copies) == 16

# Megabytes of random filler would have each of these labels many times.
with open("short.txt", "w") as file:
    file.write("Q\n7b\nlot\n")

os.mkdir("short")
for size in [0, 8_000_000]:
    with open(f"short/{size}.jpg", "wb") as file:
        file.write(b"x" * size)

arguments = "deal short --out out-short --key key-short.csv --labels short.txt --reviewers ann"
subprocess.check_output([os.environ["PROGRAM"], *arguments.split(), "--reviews", "1"])
names = [name for name in os.listdir("out-short/ann") if name != "grades.csv"]
assert len(names) == 4
for name in names:
    with open(f"out-short/ann/{name}", "rb") as file:
        contents = file.read().lower()

    assert len(contents) == 10_004_096
    for label in ["q", "7b", "lot"]:
        for encoding in ["utf-8", "utf-16-le", "utf-16-be"]:
            assert label.encode(encoding) not in contents, (name, label, encoding)
