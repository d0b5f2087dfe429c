#!/usr/bin/env python3
# Deals with instructions on the real file system: a large file with an odd name, and the kinds of
# file that a fake disk doesn't have.
import os

from studies import Study, assert_evened_out, read, write

REVIEWERS = ["ann", "bob", "cy"]

# The hidden file gives the deal something to print before it copies.
photos = {f"{number}.jpg": f"photo {number}".encode() for number in range(3)}
study = Study("tablets", photos | {".DS_Store": b""})


def deal(instructions):
    return study.try_deal("--instructions", instructions, reviewers=REVIEWERS, umask=0o077, timeout=60)


os.mkfifo("pipe.txt")
os.link("tablets/0.jpg", "another-name.jpg")
for path in ["pipe.txt", "/dev/zero", "another-name.jpg"]:
    before = sorted(os.listdir())
    run = deal(path)
    assert (run.returncode, run.stdout) == (1, b"") and path.encode() in run.stderr, run
    assert sorted(os.listdir()) == before

name = b"\xe9chelle 2.pdf"  # This isn't UTF-8.
contents = os.urandom(50_000_000)
write(name, contents)
os.chmod(name, 0o700)
original = os.stat(name)
run = deal(name)
assert run.returncode == 0 and run.stdout.endswith(b"each folder also has \\x{e9}chelle 2.pdf\n"), run
assert os.stat(name).st_ctime_ns == original.st_ctime_ns

for reviewer in REVIEWERS:
    folder = f"{study.out}/{reviewer}/".encode()
    assert_evened_out(folder, 0o40755)
    assert_evened_out(folder + name, 0o100444)
    assert os.lstat(folder + name).st_nlink == 1 and len(os.listdir(folder)) == 3
    assert read(folder + name) == contents
