#!/usr/bin/env python3
# Deals JPEGs that lack their ends, and checks with libjpeg that each copy shows what its sample does.
import os
import struct
import subprocess
import sys

from studies import Study

source = os.path.join(os.path.dirname(__file__), "jpeg_tool.c")
if subprocess.call('echo "#include <jpeglib.h>" | cc -E - > /dev/null', shell=True) != 0:
    with open(os.environ["SKIP_FILE"], "w") as file:
        file.write("it needs a C compiler and libjpeg")
    sys.exit()

subprocess.check_call(["cc", source, "-o", "jpeg_tool", "-ljpeg"])


def make(kind, side, restart_interval=0):
    return subprocess.check_output(["./jpeg_tool", "make", kind, str(side), str(restart_interval)])


def pixels_of(paths):
    return subprocess.check_output(["./jpeg_tool", "show", *paths], text=True).split()


def with_thumbnail(photo):
    thumbnail = make("baseline", 8)
    entries = struct.pack("<HHHIIHHIII", 2, 513, 4, 1, 44, 514, 4, 1, len(thumbnail), 0)
    exif = b"Exif\0\0II*\0" + struct.pack("<IHI", 8, 0, 14) + entries + thumbnail
    return photo[:2] + b"\xff\xe1" + struct.pack(">H", len(exif) + 2) + exif + photo[2:]


# Deals the samples, checks each copy of one that opens, and returns how many of them do.
def deal_and_compare(tree, samples, reviewers):
    files = {f"{number}.jpg": contents for number, contents in enumerate(samples)}
    study = Study(tree, files)
    study.deal(reviewers=[f"r{number}" for number in range(reviewers)], reviews=reviewers, repeats=1)
    key = study.key()

    wanted = dict(zip(files, pixels_of(f"{tree}/{name}" for name in files)))
    shown = pixels_of(study.copy_path(row, ".jpg") for row in key)
    pairs = [(wanted[row["sample"]], pixels) for row, pixels in zip(key, shown)]
    spoiled = sum(sample not in ("refused", copy) for sample, copy in pairs)
    assert len(pairs) == reviewers * (len(samples) + 1)
    assert spoiled == 0, f"{tree}: {spoiled} of {len(pairs)} copies are spoiled"
    return sum(pixels != "refused" for pixels in wanted.values())


for kind in ["baseline", "progressive"]:
    photo = make(kind, 64)  # At this size, the last scan has over 300 bytes.
    after_ff = photo.rindex(b"\xff\0") + 1
    cuts = [whole[:-lost] for whole in [photo, with_thumbnail(photo)] for lost in [1, 2, 300]]
    assert deal_and_compare(kind, cuts + [photo[:after_ff]], reviewers=25) == 7

    # Wherever it's cut, even in a table between two scans, a sample that opens isn't spoiled.
    for restart_interval in [0, 2]:
        photo = make(kind, 24, restart_interval)
        cuts = [photo[:size] for size in range(len(photo) + 1)]
        assert deal_and_compare(f"{kind}-{restart_interval}", cuts, reviewers=1) > len(cuts) / 2
