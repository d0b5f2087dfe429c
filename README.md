# Copies for Blind Review

`blind` copies a labeled tree of samples, such as photographs of tablets, into a folder for each
reviewer. The copies have random codes for names, equal times and modes, and a few unannounced
repeats among them. A separate key later maps the returned grades to their samples. It runs on Linux.

## Build it

    stet release -o out/blind

## Deal

List the words that would give a formula away, one on each line. Then, for a tree such as
tablets/active/1.jpg, tablets/placebo/1.jpg and so on:

    printf 'placebo\nFormula-A\n' > labels.txt
    blind deal tablets --out round1 --key key.csv --labels labels.txt \
      --reviewers ann,bob,cy --reviews 2 --repeats 1 --strip

That gives each sample to two of the three reviewers, and each reviewer one repeat. It lists every
file that it held back or skipped. Hand round1/ann to Ann, and keep key.csv to yourself. Her folder
has copies such as KMSLZTSN.jpg, and a grades.csv to fill in.

- **`--strip` takes the notes out of JPEG, PNG and TIFF pictures:** dates, cameras, the rest of Exif,
  XMP, comments, thumbnails and anything else that isn't needed to show them. Pixel data is copied as
  it's stored. Without `--strip` the notes stay, and the deal warns of them unless it's `--exact`. The
  two can't be given together.
- **The dimensions, resolution, orientation, compression settings and color profile stay,** and can
  tell two cameras apart. A profile stays whole, with its own name and date. So photograph every
  formula with the same camera and settings.
- **A color space that only Exif gives is lost,** and so is an orientation that only XMP gives. Some
  cameras mark Adobe RGB in Exif with no profile, and a viewer that heeds that mark shows the stripped
  copy in duller colors. One that heeds XMP may show it another way up.
- **Damage inside the pixel data isn't noticed,** and nor is text that's hidden there. But `--strip`
  holds back a file that isn't one whole picture of the kind that its extension names, such as a
  Thumbs.db, a file that's cut short, an animated PNG, a BigTIFF or a TIFF with several pages.
- **A label holds a file back,** even if it's in a note that would be stripped, or only appears once
  the notes are out.
- **A key in the tree is held back,** whatever the options, and so are the results of `unblind`. They're
  recognized by the names of the columns on their first line. A key in another form isn't recognized,
  such as a workbook, a PDF, UTF-16 text, or one with a title above its header or its header in capitals.
- **Keep each formula in one folder,** as in placebo/batch1 and not batch1/placebo. Every folder is
  shared evenly, but a reviewer's total from several folders of the same name is left to chance.
- **Pictures are padded,** if they're all JPEG, all PNG or all TIFF. Filler after each one makes the
  copies one size, with different checksums. Other samples, and a mix of kinds, aren't padded, with a
  warning that their sizes can give repeats away. `--pad` refuses those instead, and `--exact` copies
  any samples byte for byte, with no warning.
- **A JPEG that lacks its end marker, or stops partway through its pixel data, is padded safely.** Its
  filler starts with end markers, so each copy opens and shows what the sample shows. That's tested with
  libjpeg. **Padding can spoil a picture with other damage, or a PNG or a TIFF that's cut short,** since a
  viewer may read the filler as part of it, and there's no warning. That includes a JPEG that's cut in a
  long note after its first scan. Deal those with `--exact`, or let `--strip` hold back the ones that it
  notices.
- **Every padded copy is a quarter larger than the largest sample,** once that's stripped, plus 4,096
  bytes. So one huge picture among many small ones makes a huge deal. Deal it separately.
- **A padded folder can be zipped,** if its pictures compress by a tenth at most. How far each copy
  compresses is random, so the zip's listing pairs repeats little more often than chance, and a larger
  sample doesn't mean a larger zipped copy. A picture that compresses by more bytes does still tend to
  have a smaller one. Pictures that compress well, such as uncompressed TIFF, show through the padding,
  so pack those with `zip -r -0` or with tar.
- **Padding doesn't stop a reviewer who compares contents.** A repeat begins with the same bytes as its
  first showing, and has the same pixels.
- **The search for labels reads the bytes as they're stored.** So it doesn't see a label that's
  photographed, is in compressed notes or a compressed profile, or has an unusual mix of capitals
  outside ASCII.
- **It also reads XML's escapes in UTF-8,** such as `plac&#233;bo`, `plac&#xE9;bo` and `R&amp;D`, in any
  mix. Other escapes, such as `&eacute;`, aren't seen, and nor is a letter that's escaped by number in
  UTF-16.
- **Keep `--key` and `--out` out of reviewers' folders.** A deal refuses either one at any depth in a
  folder that directly holds both a grades.csv and a file that's named like a copy. The top of an
  earlier deal, such as round1, is allowed. The rule can't recognize a folder that can't be listed, or
  that lacks one of the two, as when its sheet was moved or its reviewer was dealt nothing.
- **Keep earlier deals out of the labeled tree.** A deal fails, before it prints or writes anything, if
  the tree is or holds a reviewer's folder, recognized by that same rule. Links and hidden folders in the
  tree are just skipped.
- **Put one plain label on each line.** Words with only spaces between them are one label, so the line
  `placebo active` doesn't hold back a picture that has just `placebo`. A deal fails, before it prints or
  writes anything, if a line has a tab, a semicolon or a comma that isn't between two digits, or starts
  with `"` or `{\rtf`. Spaces and tabs around a line don't count, and `2,4-DNP` is a label. A name with a
  refused character can be listed by a part of it, such as `dimethylglycine` for N,N-dimethylglycine.
- **Use labels of six characters or more.** Shorter ones turn up in photographs by chance.

### Instructions for the reviewers

Add `--instructions docs/scale.txt` to a deal, and each reviewer's folder also has scale.txt, with the
same bytes. The report then ends with `each folder also has scale.txt`. The file may be of any kind, such
as text or a PDF. It isn't a sample, so it has no code or row, is never stripped or padded, and has no
say in the copies or the warnings. It gets the same date and mode as the copies.

The deal fails, before it prints or writes anything, if the file:
- is missing, unreadable or not a regular file
- is named grades.csv or like a copy, such as KMSLZTSN.txt, in any case
- has a listed label in its name or its bytes
- is inside the labeled tree, or has the same bytes as a sample
- is a key, or the results of `unblind`

**Read a PDF or a Word file yourself before you deal it.** Its text is usually compressed, so the search
for labels doesn't see it, and its notes and any pictures in it stay as they are.

## Unblind

    blind unblind key.csv round1/*/grades.csv > results.csv

That prints a row for each copy, with the columns `sample,reviewer,code,repeat_of,grade`. Leave out
the rows that have a `repeat_of` to count each review once. Standard error says how many of each
reviewer's repeats got the same grade both times.

The exit code is 0 for success, even if files were held back, 1 for a failure, 2 for a wrong command
line, and 3 if the results were printed but some copies have no grade. It's 101 if a deal's report
couldn't be printed, though the deal itself may be complete.

## What's proved, and what's tested

Proved of the plan for a deal, for any tree and any random draws:
- Each sample goes to exactly the requested number of different reviewers.
- No reviewer has two samples more than another, of any folder or in all.
- Each reviewer has just the requested number of repeats, all of different samples. None is next to
  its first showing, unless the reviewer has just one sample.
- No two copies share a code, and each set is in the order of its codes.
- A plan is refused only if there are too few samples for each reviewer to have that many repeats.
- The key's row for a code names the sample that it stands for. If it's a repeat, `repeat_of` names the
  same reviewer's first copy of that sample, and otherwise that's empty.

Proved of what's done on the disk:
- The program never asks for a hard link, a symbolic link or a clone. Only the code that writes a
  copy, a sheet, the instructions or the key writes to a file, and `unblind` changes nothing.
- No reviewer's folder is moved into place until every reviewer's copies have been made, and then the
  key saved.
- With `--instructions`, the same name and all of the same bytes are written for every reviewer before
  any folder is moved into place. They go into a newly created file, so they replace no copy or sheet.
- A reviewer's padded copies are all made one size. The size that's chosen is at most a quarter larger
  than the largest sample, plus 4,096 bytes.
- The only folder that's ever removed with its contents is the deal's own `.unfinished`, where it
  builds the reviewers' folders.

The proofs follow a copy only until its bytes are ready to write. That those bytes all reach the file
with the copy's name is only tested.

Proved of each file that's read from the tree:
- If it's recognized as a key, or a label is found in it, it's held back and doesn't become a sample,
  whatever the options. Recognizing a key and finding a label are only tested.

Proved of padding:
- If a JPEG is found to lack its end, its filler starts with an end marker. Finding that, and that its copy
  then shows the same pixels, are only tested.

Proved of stripping, for any file at all:
- It never panics (crashes), and always ends. That doesn't limit its time or its memory, which are
  measured below.
- A JPEG or a PNG grows by 64 bytes at most. The pixel data that's gathered from a TIFF is never more
  than the whole file.

Proved of the grades:
- Once the key and the sheets have been read, each grade is put against its own code, and none is
  dropped or invented. The matching fails only for a code that's unknown, is in the key twice, or has
  two different grades.

Checked as it runs, with a proof that the check is always made:
- Each copy, with its filler, is searched for labels just before it's written. A label stops the deal.
- Each copy is made from its own sample, whose checksum is compared with the one that it had when the
  tree was first read. A difference stops the deal.
- The instructions' name and bytes are searched for labels, and their checksum is compared with each
  dealt sample's. A label or a match stops the deal.
- Just before the key is saved, the deal stops if `--key` leads into `--out`, or if either is in a
  reviewer's folder. Someone who changes a link between that check and the saving could get past it.
  Recognizing a reviewer's folder is only tested.

The limits in package.stet also refuse, as it runs, a write outside `--out` and `--key`. They allow
reading anywhere, since a deal looks in every folder above those two.

Only tested:
- What joins the proved parts: that the deal uses the tree, the labels and the options that you gave,
  including `--strip`, that each set lands in its own reviewer's folder with its sheet, and that the
  saved key has all the rows.
- That the search finds a label in each spelling that NOTES.md lists, and that a labeled file doesn't
  stop the deal. The checks for labels above are only as good as that search.
- That a list of labels in the wrong form is refused, and so is a tree that is or holds a reviewer's
  folder.
- What stripping keeps, drops and refuses. That takes in that pictures which differ only in their notes
  are stripped to the same bytes, and that the pixel data, colors and orientation stay. Those tests
  compare bytes, and decode no pixels.
- That a deal warns of notes, and that large files which are built to waste time are stripped or
  refused quickly.
- That the instructions are the file that you named, keep its name and have no say in the copies, and
  that they're refused for just the reasons listed above.
- That codes, orders and the choice of repeats are random, and that no reviewer is favored for any
  sample.
- That the parts other than stripping always finish, and don't crash.
- Times, modes and the order of creation on a real disk.
- When a deal pads or warns, that padded copies all differ, what a zip's listing shows, and that a
  short label doesn't stop the padding.
- That `--out` and `--key` are new and outside the labeled tree, even through links, and that the
  originals and an earlier deal are left alone.
- What's left by a signal, a kill, a power cut, a failing disk or two deals at once.
- Reading the key and the sheets, comparing the repeats, and printing the results.

Samples are read into memory one at a time. Dealing 2 GB of photographs to three reviewers each took
about 26 seconds, 31 with `--strip` or 17 with `--exact`, and 100,000 small files about 10. Stripping a
photograph took about three times its size in memory, and the worst file that was tried took ten.
The instructions stay in memory for the whole deal, and 2 GB of them for three reviewers took about 15
seconds.
