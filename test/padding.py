#!/usr/bin/env python3
# Pads samples of very different sizes, and checks that the real file system can't tell them apart.
import os

from studies import Study, read

for kind in ["jpg", "png", "tif"]:
    samples = {f"{size}.{kind}": os.urandom(size) for size in [0, 100, 70_000, 1_000_000]}
    study = Study(kind, samples)
    study.deal(reviewers=["ann", "bob"], reviews=2, repeats=4)

    copies = set()
    for row in study.key():
        with open(study.copy_path(row, f".{kind}"), "rb") as file:
            contents = file.read()
            assert contents.startswith(samples[row["sample"]]) and len(contents) == 1_254_096, row
            copies.add(contents)

            # A hole would show where the sample ends, and so how large it is.
            assert os.lseek(file.fileno(), 0, os.SEEK_HOLE) == len(contents), row

    assert len(copies) == 16

# Megabytes of random filler would have each of these labels many times.
samples = {f"{size}.jpg": b"x" * size for size in [0, 8_000_000]}
study = Study("short", samples, labels=["Q", "7b", "lot"])
study.deal(repeats=None)
names = [name for name in os.listdir(f"{study.out}/ann") if name != "grades.csv"]
assert len(names) == 4
for name in names:
    contents = read(f"{study.out}/ann/{name}").lower()
    assert len(contents) == 10_004_096
    for label in ["q", "7b", "lot"]:
        for encoding in ["utf-8", "utf-16-le", "utf-16-be"]:
            assert label.encode(encoding) not in contents, (name, label, encoding)
