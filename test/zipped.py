#!/usr/bin/env python3
# Zips a reviewer's folder, and checks that its listing gives away neither repeats nor formulas.
import csv
import os
import subprocess
import zipfile

with open("labels.txt", "w") as file:
    file.write("formula-placebo\n")


# Deals the pictures to one reviewer, and returns the key's rows and each code's compressed size.
def deal_and_zip(study, pictures, repeats):
    for path, contents in pictures.items():
        os.makedirs(os.path.dirname(f"{study}/{path}"), exist_ok=True)
        with open(f"{study}/{path}", "wb") as file:
            file.write(contents)

    arguments = f"deal {study} --out {study}-out --key {study}.csv --labels labels.txt"
    arguments += f" --reviewers ann --reviews 1 --repeats {repeats}"
    subprocess.check_output([os.environ["PROGRAM"], *arguments.split()])
    with open(f"{study}.csv") as file:
        key = list(csv.DictReader(file))

    with zipfile.ZipFile(f"{study}.zip", "w", zipfile.ZIP_DEFLATED) as archive:
        for row in key:
            archive.write(f"{study}-out/ann/{row['code']}.png", row["code"])
        return key, {entry.filename: entry.compress_size for entry in archive.infolist()}


# Counts the repeats whose nearest copy in compressed size is their first showing.
def paired(key, sizes):
    def nearest(code):
        return min(sizes.keys() - {code}, key=lambda other: abs(sizes[other] - sizes[code]))

    return sum(nearest(row["code"]) == row["repeat_of"] for row in key if row["repeat_of"])


# Chance pairs one repeat in 119.
pictures = {f"f{n // 50}/{n}.png": os.urandom(20_000 + 400 * n) for n in range(100)}
count = paired(*deal_and_zip("ticket", pictures, 20))
assert count <= 7, f"{count} of 20 repeats were paired"
