# What the Python scripts share: a labeled tree on the real disk, its deal and its key.
import csv
import os
import subprocess

PROGRAM = os.environ["PROGRAM"]
EVEN_TIME = 946_684_800 * 10**9


def write(path, contents):
    os.makedirs(os.path.dirname(path) or ".", exist_ok=True)
    with open(path, "wb") as file:
        file.write(contents)


def read(path):
    with open(path, "rb") as file:
        return file.read()


# Reading a file or listing a folder may move its access time, so check this first.
def assert_evened_out(path, mode):
    stat = os.lstat(path)
    assert (stat.st_mode, stat.st_mtime_ns, stat.st_atime_ns) == (mode, EVEN_TIME, EVEN_TIME), path


class Study:
    # Writes the tree and the list of labels. `files` has the bytes for each path in the tree.
    def __init__(self, tree, files, labels=("formula-placebo",)):
        self.tree = tree
        self.out = f"{tree}-out"
        self.key_path = f"{tree}-key.csv"
        self.labels_path = f"{tree}-labels.txt"
        write(self.labels_path, "".join(f"{label}\n" for label in labels).encode())
        for path, contents in files.items():
            write(f"{tree}/{path}", contents)

    # Returns how the deal ended. Any other keywords, such as a umask, go to subprocess.run.
    def try_deal(self, *options, reviewers=("ann",), reviews=1, repeats=0, **settings):
        command = [PROGRAM, "deal", self.tree, "--out", self.out, "--key", self.key_path]
        command += ["--labels", self.labels_path, "--reviewers", ",".join(reviewers)]
        command += ["--reviews", str(reviews), *options]
        if repeats is not None:
            command += ["--repeats", str(repeats)]
        return subprocess.run(command, capture_output=True, **settings)

    # Returns the report of a deal that has to succeed.
    def deal(self, *options, **settings):
        run = self.try_deal(*options, **settings)
        assert run.returncode == 0, run
        return run.stdout.decode()

    def key(self):
        with open(self.key_path) as file:
            return list(csv.DictReader(file))

    # Returns the path of the copy that a row of the key is for.
    def copy_path(self, row, extension):
        return f"{self.out}/{row['reviewer']}/{row['code']}{extension}"
