#!/usr/bin/env python3
# Zips a reviewer's folder, and checks that its listing gives away neither repeats nor formulas.
import os
import zipfile

from studies import Study


# Deals the pictures to one reviewer, and returns the key's rows and each code's compressed size.
def deal_and_zip(tree, pictures, repeats):
    study = Study(tree, pictures)
    study.deal(repeats=repeats)
    key = study.key()
    with zipfile.ZipFile(f"{tree}.zip", "w", zipfile.ZIP_DEFLATED) as archive:
        for row in key:
            archive.write(study.copy_path(row, ".png"), row["code"])
        return key, {entry.filename: entry.compress_size for entry in archive.infolist()}


# Counts the repeats whose nearest copy in compressed size is their first showing.
def paired(key, sizes):
    def nearest(code):
        return min(sizes.keys() - {code}, key=lambda other: abs(sizes[other] - sizes[code]))

    return sum(nearest(row["code"]) == row["repeat_of"] for row in key if row["repeat_of"])


# Chance pairs one repeat in 119.
pictures = {f"f{n // 50}/{n}.png": os.urandom(20_000 + 400 * n) for n in range(100)}
count = paired(*deal_and_zip("ticket", pictures, 20))
assert count <= 7, f"{count} of 20 repeats were paired"


# The chance that a copy of the large formula compresses to more than a copy of the small one.
def chance_larger(key, sizes):
    small, large = [[sizes[row["code"]] for row in key if row["sample"].startswith(formula)]
                    for formula in ["small", "large"]]
    return sum(one < other for one in small for other in large) / len(small) / len(large)


def picture(size, percent_saved):
    flat = size * percent_saved // 100
    return bytes(flat) + os.urandom(size - flat)


# Each study gives the sizes at which its two formulas start, and by what percent their nth picture
# compresses. Every picture is repeated, so chance pairs one repeat in two studies, and moves
# chance_larger by about 0.024.
STUDIES = {
    "tiny": (100, 600, lambda n: 0),
    "close": (60_000, 61_000, lambda n: 0),
    "far": (2_000, 60_000, lambda n: 0),
    "tenth": (30_000, 60_000, lambda n: 10),
    "varied": (50_000, 60_000, lambda n: n % 11),
}
for study, (small, large, saved) in STUDIES.items():
    pictures = {
        f"{formula}/{n}.png": picture(size + n * size // 10_000, saved(n))
        for formula, size in [("small", small), ("large", large)]
        for n in range(150)
    }
    key, sizes = deal_and_zip(study, pictures, 300)
    count, chance = paired(key, sizes), chance_larger(key, sizes)
    assert count <= 15 and 0.2 < chance < 0.65, f"{study}: {count} of 300 paired, and {chance} larger"
