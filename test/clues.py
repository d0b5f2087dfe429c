#!/usr/bin/env python3
# Deals a tree that's full of clues, and checks that the real file system shows none of them.
import os
import subprocess

from studies import Study, assert_evened_out

REVIEWERS = ["ann", "bob", "cy"]

names = [f"{number:02}.jpg" for number in range(40)]
photos = {f"{formula}/{name}": os.urandom(5000) for formula in ["active", "placebo"] for name in names}
study = Study("tablets", photos, labels=["formula-active", "formula-placebo"])

originals = {}
for formula, mode, year in [("active", 0o600, 35), ("placebo", 0o775, 45)]:
    for number, name in enumerate(names):
        path = f"tablets/{formula}/{name}"
        os.chmod(path, mode)
        os.utime(path, (year * 365 * 86400 + number,) * 2)
        try:
            os.setxattr(path, "user.formula", formula.encode())
        except OSError:
            pass  # This disk has no extended attributes.
        originals[path] = os.stat(path)

os.link("tablets/active/00.jpg", "another-name")
originals["tablets/active/00.jpg"] = os.stat("another-name")
os.symlink("00.jpg", "tablets/active/link.jpg")
os.mkfifo("tablets/pipe.jpg")

report = study.deal(reviewers=REVIEWERS, reviews=2, repeats=5, umask=0o027)
assert "80 samples dealt, 0 held back, 2 skipped" in report, report
assert os.stat(study.key_path).st_mode == 0o100600
assert os.stat(study.out).st_mode == 0o40700

for path, before in originals.items():
    assert os.stat(path).st_ctime_ns == before.st_ctime_ns, f"{path} was changed"

for reviewer in REVIEWERS:
    rows = [row for row in study.key() if row["reviewer"] == reviewer]
    folder = f"{study.out}/{reviewer}"
    copies = [study.copy_path(row, ".jpg") for row in rows]
    modes = {folder: 0o40755, f"{folder}/grades.csv": 0o100644} | dict.fromkeys(copies, 0o100444)
    for path, mode in modes.items():
        assert_evened_out(path, mode)
        assert not any(name.startswith("user.") for name in os.listxattr(path)), path

    assert len(os.listdir(folder)) == len(copies) + 1
    assert all(os.lstat(path).st_nlink == 1 for path in copies)

    # The times that can't be set only follow the codes, and the codes don't follow the formulas.
    assert copies == sorted(copies)
    for field in ["%.9W", "%.9Z"]:  # birth and change
        times = subprocess.check_output(["stat", "-c", field, *copies]).split()
        assert times == sorted(times), field

    formulas = [row["sample"].split("/")[0] for row in rows]
    switches = sum(one != other for one, other in zip(formulas, formulas[1:]))
    assert 5 < switches < len(formulas) - 5, formulas
