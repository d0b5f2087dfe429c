# Copies for Blind Review

`blind` lets reviewers grade samples, such as photographs of tablets, without knowing which formula
each one shows. It's a command-line program for Linux, and it has two commands.

- `blind deal` copies a labeled tree of samples into a folder for each reviewer. The copies have random
  codes for names, equal times and modes, and a few unannounced repeats among them. A file that contains
  a revealing label is held back. A separate key records which sample each code stands for.
- `blind unblind` uses that key to put the returned grades beside their samples, and says how
  consistently each reviewer graded the repeats.

## Try it

From the top of a fresh checkout, build the program, put it on your path and go to an empty folder.
You need the Stet toolchain, and the build takes about a minute.

```sh
stet release -o out/blind
export PATH="$PWD/out:$PATH"
cd "$(mktemp -d)"
```

Make a tree with a folder for each formula. Here a line of text stands in for each photograph. Then list
the words that would give a formula away, one on each line.

```sh
mkdir -p tablets/active tablets/placebo
echo whole > tablets/active/1.jpg
echo cracked > tablets/active/2.jpg
echo chipped > tablets/placebo/1.jpg
echo 'whole, from the placebo lot' > tablets/placebo/2.jpg
printf 'placebo\nFormula-A\n' > labels.txt
```

Deal each sample to two of three reviewers, and give each reviewer one repeat. With real photographs,
you would also add `--strip`, to take out their dates and other notes.

```sh
blind deal tablets --out round1 --key key.csv --labels labels.txt \
  --reviewers ann,bob,cy --reviews 2 --repeats 1
```

The deal lists every file that it held back or skipped, and then what it dealt:

```text
held back placebo/2.jpg: it has placebo at byte 16
3 samples dealt, 1 held back, 0 skipped
ann: 3 copies
bob: 3 copies
cy: 3 copies
```

You would now hand round1/ann to Ann, and keep key.csv to yourself. Her folder has copies with names such
as KMSLZTSN.jpg, and a sheet named grades.csv, where she writes a grade after each code. This loop plays
all three reviewers, and takes each copy's first line as its grade.

```sh
for folder in round1/*; do
  echo code,grade > "$folder/grades.csv"
  for copy in "$folder"/*.jpg; do
    echo "$(basename "$copy" .jpg),$(head -n 1 "$copy")" >> "$folder/grades.csv"
  done
done
```

Once the sheets are back, unblind them.

```sh
blind unblind key.csv round1/*/grades.csv > results.csv
cat results.csv
```

The first three lines come from standard error, and the rest are the results. The deal is random, so
your codes, and who got which sample, will differ.

```text
ann: 3 of 3 graded, and 1 of 1 repeats agree
bob: 3 of 3 graded, and 1 of 1 repeats agree
cy: 3 of 3 graded, and 1 of 1 repeats agree
sample,reviewer,code,repeat_of,grade
active/1.jpg,ann,KKZZPFLD,,whole
active/1.jpg,bob,SWJDKHHF,,whole
active/2.jpg,ann,DKNDZSGN,,cracked
active/2.jpg,ann,LQHPZBBC,DKNDZSGN,cracked
active/2.jpg,cy,LLMTXFMW,,cracked
active/2.jpg,cy,PSTHMGML,LLMTXFMW,cracked
placebo/1.jpg,bob,DWSDJHPX,,chipped
placebo/1.jpg,bob,TBCMRLPQ,DWSDJHPX,chipped
placebo/1.jpg,cy,MHXCLDBK,,chipped
```

## Deal

    blind deal SAMPLES --out FOLDER --key FILE --labels FILE --reviewers NAMES --reviews N [options]

| Argument | What it does |
|-|-|
| `SAMPLES` | This is the labeled tree. Its hidden files and folders, links, pipes and devices are skipped. |
| `--out FOLDER` | The deal makes this new folder, with a folder in it for each reviewer. |
| `--key FILE` | The deal saves the key in this new CSV file. |
| `--labels FILE` | This file lists the revealing labels. A sample that has one in its bytes is held back. |
| `--reviewers NAMES` | These are the reviewers' names, with commas between them. |
| `--reviews N` | Each sample goes to this many different reviewers. |
| `--repeats N` | Each reviewer gets this many of their samples a second time. It's 2 by default, and may be 0. The deal is refused if a reviewer has fewer samples than that. |
| `--strip` | This takes the notes, such as dates and cameras, out of JPEG, PNG and TIFF pictures. |
| `--pad` | This refuses samples that can't be padded to one size, where a deal would otherwise only warn. |
| `--exact` | This copies any samples byte for byte, with no padding, and no warning of sizes or notes. It can't be given with `--strip` or `--pad`. |
| `--instructions FILE` | Every reviewer also gets this file, such as a grading scale. |

### Before you deal

- **Keep each formula in one folder,** as in placebo/batch1 and not batch1/placebo. Every folder, at
  every depth, is shared evenly. But a reviewer's total of a formula is left to chance if it's spread
  over several folders, or if only the files' names give it.
- **Photograph every formula with the same camera and settings.** Even a stripped picture can show which
  camera took it.
- **Put one plain label on each line, and use labels of six characters or more.** Shorter ones turn up in
  photographs by chance. Words with only spaces between them are one label, so the line `placebo active`
  doesn't hold back a picture that has just `placebo`.
- **Keep the key, the tree and the reviewers' folders apart.** `--out` and `--key` have to be new, in
  folders that exist, and outside the labeled tree and every reviewer's folder. The key can't be in
  `--out`, though the top of an earlier deal, such as round1, is allowed. A tree that is or holds a
  reviewer's folder is refused, and a key or results in the tree are held back, whatever the options.

### Padding

If the pictures are all JPEG, all PNG or all TIFF, they're padded. Filler after each one makes the copies
one size, with different checksums, so that neither gives a repeat away. Other samples, and a mix of
kinds, aren't padded, and the deal warns that their sizes can give repeats away.

### Stripping

`--strip` takes out dates, cameras, the rest of Exif, XMP, comments, thumbnails and anything else that
isn't needed to show a picture. Pixel data is copied as it's stored. Without `--strip` the notes stay, and
the deal warns of them unless it's `--exact`.

It holds back a file that isn't one whole picture of the kind that its extension names, such as a
Thumbs.db, a file that's cut short, an animated PNG, a BigTIFF or a TIFF with several pages. A label
holds a file back even if it's in a note that would be stripped, or only appears once the notes are out.

### Instructions for the reviewers

Add `--instructions docs/scale.txt` to a deal, and each reviewer's folder also has scale.txt, with the
same bytes. The report then ends with `each folder also has scale.txt`. The file may be of any kind, such
as text or a PDF. It isn't a sample, so it has no code or row, is never stripped or padded, and has no
say in the copies or the warnings. It gets the same date and mode as the copies. **Read it yourself
first,** since the search easily misses a label in a document.

The deal fails, before it prints or writes anything, if the file:
- is missing, unreadable or not a regular file
- is named grades.csv or like a copy, such as KMSLZTSN.txt, in any case
- has a listed label in its name or its bytes
- is inside the labeled tree, or has the same bytes as a sample that's dealt
- is a key, or the results of `unblind`

## Unblind

    blind unblind KEY SHEETS...

That prints a row for each copy, with the columns `sample,reviewer,code,repeat_of,grade`. A grade is any
text. Leave out the rows that have a `repeat_of` to count each review once. Standard error says how many
of each reviewer's repeats got the same grade both times.

## Exit codes

The exit code is 0 for success, even if files were held back, 1 for a failure, 2 for a wrong command
line, and 3 if the results were printed but some copies have no grade. It's 101 if a deal's report
couldn't be printed, though the deal itself may be complete.

## Limits

### The list of labels

A deal fails, before it prints or writes anything, if a line has a tab, a semicolon or a comma that isn't
between two digits, or starts with `"` or `{\rtf`. Spaces and tabs around a line don't count, and
`2,4-DNP` is a label. A name with a refused character can be listed by a part of it, such as
`dimethylglycine` for N,N-dimethylglycine.

### The search for labels

- The search reads the bytes as they're stored. So it doesn't see a label that's photographed, is in
  compressed notes or a compressed profile, or has an unusual mix of capitals outside ASCII.
- It also reads XML's escapes in UTF-8, such as `plac&#233;bo`, `plac&#xE9;bo` and `R&amp;D`, in any mix.
  It doesn't see other escapes, such as `&eacute;`, or a letter that's escaped by number in UTF-16.
- It misses some spellings that a reader would call the same: `50 µg` with a Greek μ, `Formula A` with a
  no-break space in the file, `İlaç` as `ilaç`, and `τύπος` as `ΤΥΠΟΣ`. It also misses a label in a PNG's
  "Raw profile type iptc" text, which is in hex, and in UTF-16 XML that escapes `&` but not `>`.
- A label in the instructions is easily missed. The text of a PDF or a Word file is usually compressed, and
  its notes and any pictures in it stay as they are. The search also misses a label that's broken over
  two lines, or written as `plac&eacute;bo` in HTML or `plac\'e9bo` in RTF.

### Notes and stripping

- Without `--strip`, the warning of notes doesn't count a picture that can't be stripped. So a JPEG with a
  date and one stray byte is dealt with its date, and no warning.
- The dimensions, resolution, orientation, compression settings and color profile stay, and can tell two
  cameras apart. A profile stays whole, with its own name and date.
- A color space that only Exif gives is lost. Some cameras mark Adobe RGB in Exif with no profile, and a
  viewer that heeds that mark shows the stripped copy in duller colors. A JPEG also loses a resolution
  that only Exif gives, and a PNG loses a profile that's in "Raw profile type icc" text.
- A stripped copy can lose its orientation, and be shown another way up. That happens if only XMP gives
  it, or a PNG's `orNT` chunk or "Raw profile type exif" text. Damage in the rest of the Exif can lose it
  too, if the damage comes first, and so can a byte other than zero after `Exif\0`.
- A viewer may also turn the sample and the copy differently. An orientation that's stored as a LONG may
  be ignored in the sample and heeded in the copy. If two blocks of Exif disagree, the copy follows the
  first that has an orientation, and a viewer may follow the last.
- If a TIFF starts with a thumbnail and has its page in a subdirectory, it loses an orientation or a
  profile that only the thumbnail has.
- A TIFF stack with just one directory, as ImageJ can write, is dealt as one picture and isn't held back.
- In a JPEG-compressed TIFF, a strip that has a stray byte or no end marker keeps its comment, which may
  be a date.
- Damage inside the pixel data isn't noticed, and nor is text that's hidden there.

### Padding and repeats

- Every padded copy is a quarter larger than the largest sample, once that's stripped, plus 4,096 bytes.
  So one huge picture among many small ones makes a huge deal. Deal it separately.
- A JPEG that lacks its end marker, or stops partway through its pixel data, is padded safely. Its filler
  starts with end markers, so each copy opens and shows what the sample shows.
- Padding can spoil a picture with other damage, or a PNG or a TIFF that's cut short, since a viewer may
  read the filler as part of it, and there's no warning. That includes a JPEG that's cut in a long note
  after its first scan. Deal those with `--exact`, or let `--strip` hold back the ones that it notices.
- A padded folder can be zipped, if its pictures compress by a tenth at most. How far each copy
  compresses is random, so the zip's listing pairs repeats little more often than chance, and a larger
  sample doesn't mean a larger zipped copy. A picture that compresses by more bytes does still tend to
  have a smaller one. Pictures that compress well, such as uncompressed TIFF, show through the padding,
  so pack those with `zip -r -0` or with tar.
- Padding doesn't stop a reviewer who compares contents. A repeat begins with the same bytes as its first
  showing, and has the same pixels.
- In a very small set, the order gives the repeats away, since a repeat is never next to its first
  showing. Two samples always come as A B A B with two repeats, and as A B A with one.

### Recognizing keys and reviewers' folders

- A key, or the results of `unblind`, is recognized by the names of the columns on its first line. One in
  another form isn't recognized, such as a workbook, a PDF, UTF-16 text, or one with a title above its
  header or its header in capitals.
- A reviewer's folder is recognized because it directly holds both a grades.csv and a file that's named
  like a copy. So one isn't recognized if it can't be listed, or lacks one of the two, as when its sheet
  was moved or its reviewer was dealt nothing.

### Sheets and results

- Some slips in a sheet are read as grades. If it's cut short in its last grade, a `10` becomes `1`. With a
  ditto mark (`"`) on two rows, the first gets the second's code as its grade, and the second is reported
  as missing.
- If a sheet's header ends in a spare comma, as in `code,grade,`, a grade that's typed as `3,5` is read as
  3, with no warning.
- A repeat agrees if its two grades are the same in lower case. So `Whole` agrees with `whole`, but `GROSS`
  doesn't with `groß`, nor `KIRIK` with `kırık`.
- In the results, a cell that a spreadsheet would run as a formula gets a `'` in front. One can also go
  inside a cell, after a comma, a semicolon, a tab or a line break. So the sample `5C,-20C/1.png` becomes
  `5C,'-20C/1.png`, which matches neither the file nor the key.
- A sample's name that isn't UTF-8 is changed in the key and the results, with no warning, so it names no
  file. The checksum in the key still identifies the sample.

### Time and memory

Samples are read into memory one at a time, and the instructions stay there for the whole deal. These
times are from a machine with four cores, and vary a good deal with the disk.

| Deal | Time |
|-|-|
| 2 GB of photographs, each to three reviewers | about 19 seconds |
| The same with `--strip` | about 24 seconds |
| The same with `--exact` | about 13 seconds |
| 100,000 small files, each to one reviewer | about 6 seconds |
| 2 GB of instructions, for three reviewers | about 7 seconds |

Stripping a photograph took about three times its size in memory, and the worst large file that was tried
took about ten times.

## What's proved, and what's tested

The compiler proves some rules for every input, and the others are only tested on examples and on
generated inputs. `stet prove --thorough` checks the proofs, and `stet test --thorough --scripts` runs the
tests.

### Proved

These hold of the plan for a deal, for any tree and any random draws:
- Each sample goes to exactly the requested number of different reviewers.
- No reviewer has two samples more than another, of any folder or in all.
- Each reviewer has just the requested number of repeats, all of different samples. None is next to
  its first showing, unless the reviewer has just one sample.
- No two copies share a code, and each set is in the order of its codes.
- A plan is refused only if there are too few samples for each reviewer to have that many repeats.
- The key's row for a code names the sample that it stands for. If it's a repeat, `repeat_of` names the
  same reviewer's first copy of that sample, and otherwise that's empty.

These hold of what's done on the disk:
- The program never asks for a hard link, a symbolic link or a clone. Only the code that writes a
  copy, a sheet, the instructions or the key writes to a file, and `unblind` changes nothing.
- No reviewer's folder is moved into place until every reviewer's copies have been made, and then the
  key saved.
- With `--instructions`, the same name and all of the same bytes are written for every reviewer before
  any folder is moved into place. They go into a newly created file, so they replace no copy or sheet.
- A reviewer's padded copies are all made one size. The size that's chosen is at most a quarter larger
  than the largest sample, plus 4,096 bytes.
- The only folder that's ever removed with its contents is the deal's own `.unfinished`, where it
  builds the reviewers' folders.

The proofs follow a copy only until its bytes are ready to write. That those bytes all reach the file
with the copy's name is only tested.

This holds of each file that's read from the tree:
- If it's recognized as a key, or a label is found in it, it's held back and doesn't become a sample,
  whatever the options. Recognizing a key and finding a label are only tested.

This holds of padding:
- If a JPEG is found to lack its end, its filler starts with an end marker. Finding that, and that its copy
  then shows the same pixels in libjpeg, are only tested.

These hold of stripping, for any file at all:
- It never panics (crashes), and always ends. That doesn't limit its time or its memory, which are
  measured above.
- A JPEG or a PNG grows by 64 bytes at most. The pixel data that's gathered from a TIFF is never more
  than the whole file.

This holds of the grades:
- Once the key and the sheets have been read, each grade is put against its own code, and none is
  dropped or invented. The matching fails only for a code that's unknown, is in the key twice, or has
  two different grades.

### Checked as it runs

For each of these, it's proved that the check is always made:
- Each copy, with its filler, is searched for labels just before it's written. A label stops the deal.
- Each copy is made from its own sample, whose checksum is compared with the one that it had when the
  tree was first read. A difference stops the deal.
- The instructions' name and bytes are searched for labels, and their checksum is compared with each
  dealt sample's. A label or a match stops the deal.
- Just before the key is saved, the deal stops if `--key` leads into `--out`, or if either is in a
  reviewer's folder. Someone who changes a link between that check and the saving could get past it.
  Recognizing a reviewer's folder is only tested.

The limits in package.stet also refuse, as it runs, a write outside `--out` and `--key`. They allow
reading anywhere, since a deal looks in every folder above those two.

### Only tested

- Tests alone cover what joins the proved parts. They check that the deal uses the tree, the labels and
  the options that you gave, including `--strip`, that each set lands in its own reviewer's folder with
  its sheet, and that the saved key has all the rows.
- The search finds a label in each spelling that NOTES.md lists and in XML's escapes, and a labeled file
  doesn't stop the deal. The checks for labels above are only as good as that search.
- A list of labels in the wrong form is refused, and so is a tree that is or holds a reviewer's folder.
- Stripping keeps, drops and refuses what it should. Pictures that differ only in their notes are stripped
  to the same bytes, and the pixel data, colors and orientation stay. Those tests compare bytes, and
  decode no pixels.
- A deal warns of notes, and large files that are built to waste time are stripped or refused quickly.
- The instructions are the file that you named, keep its name and have no say in the copies. They're
  refused for just the reasons listed above.
- Codes, orders and the choice of repeats are random, and no reviewer is favored for any sample.
- The parts other than stripping finish, and don't crash.
- On a real disk, the copies' times, modes and order of creation give no clue.
- A deal pads or warns when it should, padded copies all differ, a zip's listing shows little, and a short
  label doesn't stop the padding.
- `--out` and `--key` are new and outside the labeled tree, even through links, and the originals and an
  earlier deal are left alone.
- A signal, a kill, a power cut, a failing disk or a second deal leaves no reviewer's folder that's
  incomplete or lacks its key.
- `unblind` reads the key and the sheets, compares the repeats and prints the results correctly.
