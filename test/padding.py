#!/usr/bin/env python3
# Pads samples of very different sizes, and checks that the real file system can't tell them apart.
import csv
import os
import subprocess

with open("labels.txt", "w") as file:
    file.write("formula-placebo\n")

for kind in ["jpg", "png", "tif"]:
    os.mkdir(kind)
    samples = {f"{size}.{kind}": os.urandom(size) for size in [0, 100, 70_000, 1_000_000]}
    for name, contents in samples.items():
        with open(f"{kind}/{name}", "wb") as file:
            file.write(contents)

    arguments = f"deal {kind} --out out-{kind} --key key-{kind}.csv --labels labels.txt"
    arguments += " --reviewers ann,bob --reviews 2 --repeats 4"
    subprocess.check_output([os.environ["PROGRAM"], *arguments.split()])
    with open(f"key-{kind}.csv") as file:
        key = list(csv.DictReader(file))

    copies = set()
    for row in key:
        with open(f"out-{kind}/{row['reviewer']}/{row['code']}.{kind}", "rb") as file:
            contents = file.read()
            assert contents.startswith(samples[row["sample"]]) and len(contents) == 1_254_096, row
            copies.add(contents)

            # A hole would show where the sample ends, and so how large it is.
            assert os.lseek(file.fileno(), 0, os.SEEK_HOLE) == len(contents), row

    assert len(copies) == 16
