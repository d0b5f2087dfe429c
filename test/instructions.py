#!/usr/bin/env python3
# Deals with instructions on the real file system: a large file with an odd name, and the kinds of
# file that a fake disk doesn't have.
import os
import subprocess

EVEN_TIME = 946_684_800 * 10**9
REVIEWERS = ["ann", "bob", "cy"]


def write(path, contents):
    with open(path, "wb") as file:
        file.write(contents)


def deal(instructions):
    arguments = "deal tablets --out out --key key.csv --labels labels.txt --reviews 1 --repeats 0"
    command = [os.environ["PROGRAM"], *arguments.split(), "--reviewers", ",".join(REVIEWERS)]
    return subprocess.run(
        [*command, "--instructions", instructions], capture_output=True, umask=0o077, timeout=60
    )


os.mkdir("tablets")
for number in range(3):
    write(f"tablets/{number}.jpg", f"photo {number}".encode())
write("tablets/.DS_Store", b"")  # This gives the deal something to print before it copies.
write("labels.txt", b"formula-placebo\n")

os.mkfifo("pipe.txt")
os.link("tablets/0.jpg", "another-name.jpg")
for path in ["pipe.txt", "/dev/zero", "another-name.jpg"]:
    before = sorted(os.listdir())
    run = deal(path)
    assert (run.returncode, run.stdout) == (1, b"") and path.encode() in run.stderr, run
    assert sorted(os.listdir()) == before

name = b"\xe9chelle 2.pdf"  # This isn't UTF-8.
contents = os.urandom(50_000_000)
write(name, contents)
os.chmod(name, 0o700)
original = os.stat(name)
run = deal(name)
assert run.returncode == 0 and run.stdout.endswith(b"each folder also has \\x{e9}chelle 2.pdf\n"), run
assert os.stat(name).st_ctime_ns == original.st_ctime_ns

for reviewer in REVIEWERS:
    folder = f"out/{reviewer}/".encode()
    for path, mode in [(folder, 0o40755), (folder + name, 0o100444)]:
        stat = os.lstat(path)
        assert (stat.st_mode, stat.st_mtime_ns, stat.st_atime_ns) == (mode, EVEN_TIME, EVEN_TIME), path

    assert os.lstat(folder + name).st_nlink == 1 and len(os.listdir(folder)) == 3
    with open(folder + name, "rb") as file:
        assert file.read() == contents
