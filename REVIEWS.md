# Reviews

## 2027-01-07, at fc21bfd

I read the code, and tried the built program on:
- odd names for samples, reviewers, instructions, `--out` and `--key`, including ones that aren't UTF-8
- one study, key or deal inside another's tree, and the same picture twice
- 26 JPEGs and 51 PNGs from Go's tests, which decode to the same pixels once stripped and padded. I had
  no TIFF decoder or viewer, so TIFFs and orientations were checked by their bytes alone
- sheets and keys that were cut short, edited by hand or saved in other forms, and results fed back in
- a sample or the instructions replaced during a deal, signals, `nohup`, a limit on a file's size, and
  two deals at once
- 100,000 samples (18 s), 100,000 labels (3 s), 500 reviewers (3 s) and one file of 4.4 GB (27 s)

### Bugs

**1. An earlier key that's in the labeled tree is dealt to the reviewers.** With the pictures
study/week1/F1/1.png and study/week1/F2/1.png, and just `placebo` in labels.txt:

    rest='--labels labels.txt --reviewers ann,bob --reviews 2 --repeats 0'
    blind deal study/week1 --out round1 --key study/key1.csv $rest
    blind deal study --out round2 --key key2.csv $rest

- *Right answer:* key1.csv reaches no reviewer. Rule 8 says that no key is ever left in a reviewer's
  folder, whichever deal made it. The program refuses this very file as `--instructions`.
- *What it did:* exit 0 and `3 samples dealt, 0 held back, 0 skipped`. round2/ann and round2/bob each
  have the whole key under a code, so both can read the formula of every copy in round 1. The warnings
  are about extensions and sizes, and don't name the file.
- The key is held back with `--strip`, or if it happens to have a listed label. But folder names such as
  F1 are too short to list.

**2. A label is missed if XMP escapes one of its letters by number.** List `placébo`, and deal a PNG
whose uncompressed XMP has `plac&#233;bo`, which is how Python's `ElementTree.tostring` writes the word.
`plac&#xE9;bo` goes the same way.

- *Right answer:* it's held back, by rule 2. NOTES.md says that a label also matches as XMP escapes it,
  and this isn't among README.md's limits of the search.
- *What it did:* exit 0 and `0 held back`. The reviewer's copy has the XMP. A plain deal gives just the
  usual warning of notes, and `--exact` gives none. `--strip` removes the XMP, but deals the picture too.

### For the owner to decide

I saw each of these. They may be as intended, but could hurt.

1. **Notes can reach a reviewer with no warning.** Without `--strip`, a picture that can't be stripped
   isn't counted in the warning, as NOTES.md says. A JPEG with a date and one stray byte was dealt with
   its date, and nothing on standard error. A camera that writes all its files so would never be warned of.
2. **A label in the instructions is easily missed.** README.md warns of PDF and Word, and a .docx with
   "placebo" did get through. So did plain text with `Formula A` broken over two lines, HTML with
   `plac&eacute;bo` and RTF with `plac\'e9bo`, of which it doesn't warn.
3. **A key is accepted as the instructions** if it was saved as UTF-16, has a title or `sep=,` above its
   header, or has its header in capitals, unless a listed label is in it.
4. **An earlier deal in the labeled tree is dealt again as samples.** Six pictures became 14 samples, so
   reviewers saw more repeats than the key records, and the key named coded copies and no formula.
5. **`--strip` loses more than README.md lists.** A PNG loses an orientation that's in an `orNT` chunk or
   in "Raw profile type exif" text, and a profile in "Raw profile type icc" text (rule 11). A JPEG loses a
   resolution that only Exif gives. A TIFF stack with one directory, as ImageJ can write, is dealt as one
   picture and isn't held back.
6. **A date can outlast `--strip` in a JPEG-compressed TIFF.** If a strip has one stray byte or no end
   marker, its comment stays. The strip with the stray byte still decoded to the same pixels.
7. **A name that isn't UTF-8 is changed in the key and the results.** The Latin-1 é in café.png becomes
   U+10FEE9, with no warning, so the `sample` column names no file. The checksum still identifies it.
8. **Some slips in a sheet are read as grades.** A sheet that's cut short in its last grade, from `10` to
   `1`, gives `1` and exit 0. With a ditto mark (`"`) on two rows, the first gets the second's code as its
   grade, though the second is then reported as missing.

These limits, which the owner has accepted, are as described: a label in compressed notes, in a compressed
profile or in an unusual mix of capitals is dealt, and a key can go in a reviewer's folder whose sheet was
moved.

## 2027-01-07, at 3017516

A second review of the same code, which looks where the first didn't. The first's bugs and gaps still
stand, and aren't repeated here. I tried the built program on:
- 1,032 TIFFs that libtiff wrote, across compressions, depths, strips, tiles and byte orders, and 120
  JPEGs that libjpeg wrote, with CMYK, restarts and split profiles. All decode the same once stripped
  and padded. I also compared 20,000 JPEGs and 15,000 TIFFs with a damaged header or tag in that way
- orientations and padded JPEGs in gdk-pixbuf, the library that GTK programs load pictures with
- unreadable files and folders, read-only and write-only places for `--out` and `--key`, odd umasks,
  closed and full outputs, pipes as arguments, and paths that lead through `--out` and back
- 48 random lists of labels, in four scripts and four encodings, with the labels planted at buffers' edges
- a tree 1,900 folders deep, 30,000 samples for 200 reviewers (8 s, and 0.4 s to unblind), a deal that was
  paused for 70 s, and how often each reviewer got each sample in 300 deals

### Bugs

The inputs use a sound JPEG from Go's tests, and just `placebo` in labels.txt:

    photo=$(go env GOROOT)/src/image/testdata/video-001.jpeg
    rest='--labels labels.txt --reviewers ann --reviews 1'

**1. If a JPEG lacks its end marker, a plain deal makes copies that don't open, with no warning.**

    mkdir -p tablets/F1
    head -c -2 $photo > tablets/F1/1.jpg
    blind deal tablets --out round1 --key key1.csv $rest --repeats 1

- *Right answer:* the copies open as the sample does, or the deal says that they may not. The sample has
  all its pixels, and libjpeg and gdk-pixbuf both read it, so whoever deals it sees nothing wrong.
- *What it did:* exit 0, `1 sample dealt, 0 held back, 0 skipped`, and nothing on standard error. Over 100
  deals, gdk-pixbuf refused 185 of the 200 copies. libjpeg also fails on about nine in ten, with errors
  such as `Unsupported marker type 0xb3`. It varies by copy, so one may open while its repeat doesn't.
- A JPEG that lacks its last 300 bytes opens too. Of its 100 copies, 90 didn't open, and the other 10
  showed different pixels from the sample.
- With `--exact` every copy opens, and `--strip` holds the file back.

**2. `--strip` loses an Exif orientation that a viewer heeds.** Put an APP1 segment with either of these
bodies after the photo's first two bytes, and deal it with `$rest --repeats 0 --strip`. Both give
orientation 6. In the first, another tag's count is damaged. In the second, `Exif\0` is followed by 0xff.

    457869660000 49492a0008000000 0200 020103000300008000000000 120103000100000006000000 00000000
    4578696600ff 49492a0008000000 0100 120103000100000006000000 00000000

- *Right answer:* the copy has orientation 6, by rule 11. gdk-pixbuf reads 6 from both samples. For the
  first, NOTES.md also says that damage in the rest of the Exif doesn't matter.
- *What it did:* exit 0 and no warning. Neither copy has an orientation, so both are shown on their side.
  The orientation does stay if the damaged tag comes after it.

**3. Some grades that differ only in case are counted as disagreeing.** In the sheet from bug 1, grade one
copy `groß` and the other `GROSS`, and run `blind unblind key1.csv round1/ann/grades.csv`.

- *Right answer:* `1 of 1 repeats agree`. NOTES.md says that a repeat agrees if its two grades are the
  same apart from case, and `GROSS` is `groß` in capitals.
- *What it did:* `0 of 1 repeats agree`. Turkish `kırık` and `KIRIK` go the same way. The rows of the
  results are right.

### For the owner to decide

I saw each of these. They may be as intended, but could hurt.

1. **A list of labels in the wrong form holds nothing back, with no warning.** A picture with `placebo` was
   dealt when the list had `placebo, active` on one line, a comma after each label, or a second column
   after a tab, and when it was saved as RTF. A label in a spreadsheet's quotes is missed too.
2. **A label is missed in a spelling that a reader would call the same.** That goes for `50 µg` with a
   Greek μ, `Formula A` with a no-break space in the picture, `İlaç` as `ilaç`, and `τύπος` as `ΤΥΠΟΣ`. It's
   also missed in a PNG's uncompressed "Raw profile type iptc" text, which is in hex, and in XML that
   escapes `&` but not `>`. README.md's limits list none of these.
3. **In a very small set, the order gives the repeats away** (rule 3). Since a repeat is never next to its
   first showing, two samples with the default two repeats always come as A B A B, and with one as A B A.
4. **The results can have a `'` inside a cell,** though NOTES.md only says in front. A grade with the
   lines `faults:` and `- chip` gets `'- chip`. The sample `5C,-20C/1.png` becomes `5C,'-20C/1.png`, which
   matches neither the file nor the key.
5. **A grade can lose its decimals.** If the header ends in a spare comma, as in `code,grade,`, a `3,5`
   that's typed after a code is read as 3, with no warning. Without that comma it's refused.
6. **Stripping can change which way up a picture is in other ways.** An orientation that's stored as a
   LONG is ignored by gdk-pixbuf in the sample, and heeded in the copy. If a JPEG has two blocks of Exif
   that disagree, the copy follows the first, and gdk-pixbuf the last. If a TIFF starts with a thumbnail
   and has its page in a subdirectory, an orientation and a profile that only the thumbnail has are lost.
