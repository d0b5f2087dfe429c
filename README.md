# Copies for Blind Review

`blind` copies a labeled tree of samples, such as photographs of tablets, into a folder for each
reviewer. The copies have random codes for names, equal times and modes, and a few unannounced
repeats among them. A separate key later maps the returned grades to their samples. It runs on Linux.

## Build it

    stet release -o out/blind

## Deal

List the words that would give a formula away, one on each line. Then, for a tree such as
tablets/active/1.jpg, tablets/placebo/1.jpg and so on:

    printf 'placebo\nFormula-A\n' > labels.txt
    blind deal tablets --out round1 --key key.csv --labels labels.txt \
      --reviewers ann,bob,cy --reviews 2 --repeats 1 --pad

That gives each sample to two of the three reviewers, and each reviewer one repeat. It lists every
file that it held back for containing a label, or skipped. Hand round1/ann to Ann, and keep key.csv
to yourself. Her folder has copies such as KMSLZTSN.jpg, and a grades.csv to fill in.

- **Use `--pad` unless the copies have to be byte for byte.** Without it, a reviewer who sorts by size
  can spot the repeats. It adds filler after each JPEG, PNG or TIFF, so that all the copies are as
  large as the largest and no two have the same checksum.
- **What's in a picture isn't changed.** The search doesn't see a label that's photographed or
  compressed, and a camera's own notes, such as when the picture was taken, stay. Strip those first.
- **Use labels of six characters or more.** Shorter ones turn up in photographs by chance.

## Unblind

    blind unblind key.csv round1/*/grades.csv > results.csv

That prints a row for each copy, with the columns `sample,reviewer,code,repeat_of,grade`. Leave out
the rows that have a `repeat_of` to count each review once. Standard error says how many of each
reviewer's repeats got the same grade both times.

The exit code is 0 for success, even if files were held back, 1 for a failure, 2 for a wrong command
line, and 3 if the results were printed but some copies have no grade.

## What's proved, and what's tested

Proved:
- The plan for a deal gives each sample to exactly the requested number of reviewers, and the key's
  rows name the plan's codes and samples. That the folders match the key is only tested.
- A sample's bytes are written only after a search of those same bytes found no label. That's checked
  as each copy is made. That the search finds every spelling of a label is only tested.
- The code that fills a reviewer's folder never makes a hard link, a symbolic link or a clone.
- No reviewer's folder is moved into place unless the key has been saved and no set failed.
- Matching grades with the key puts each against its own code, and neither drops nor invents one. It
  refuses just a code that's unknown, is in the key twice, or has two grades. Reading the sheets and
  printing the results are only tested.
- `unblind` changes no file.

Checked as it runs: nothing is written outside `--out` and `--key`, and a sample that changes after it
was first searched stops the deal.

Only tested: the balance of the sets, the repeats, that codes are unique and orders random, times and
modes on a real disk, padding, and what's left by a kill, a power cut, a failing disk or two deals
at once.

Samples are read into memory one at a time. Dealing 2 GB of photographs to three reviewers each took
about 30 seconds, and 100,000 small files about 16.
