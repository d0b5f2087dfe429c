# Reviews

## 2027-01-07, at fc21bfd

I read the code, and tried the built program on:
- odd names for samples, reviewers, instructions, `--out` and `--key`, including ones that aren't UTF-8
- one study, key or deal inside another's tree, and the same picture twice
- 26 JPEGs and 51 PNGs from Go's tests, which decode to the same pixels once stripped and padded. I had
  no TIFF decoder or viewer, so TIFFs and orientations were checked by their bytes alone
- sheets and keys that were cut short, edited by hand or saved in other forms, and results fed back in
- a sample or the instructions replaced during a deal, signals, `nohup`, a limit on a file's size, and
  two deals at once
- 100,000 samples (18 s), 100,000 labels (3 s), 500 reviewers (3 s) and one file of 4.4 GB (27 s)

### Bugs

**1. An earlier key that's in the labeled tree is dealt to the reviewers.** With the pictures
study/week1/F1/1.png and study/week1/F2/1.png, and just `placebo` in labels.txt:

    rest='--labels labels.txt --reviewers ann,bob --reviews 2 --repeats 0'
    blind deal study/week1 --out round1 --key study/key1.csv $rest
    blind deal study --out round2 --key key2.csv $rest

- *Right answer:* key1.csv reaches no reviewer. Rule 8 says that no key is ever left in a reviewer's
  folder, whichever deal made it. The program refuses this very file as `--instructions`.
- *What it did:* exit 0 and `3 samples dealt, 0 held back, 0 skipped`. round2/ann and round2/bob each
  have the whole key under a code, so both can read the formula of every copy in round 1. The warnings
  are about extensions and sizes, and don't name the file.
- The key is held back with `--strip`, or if it happens to have a listed label. But folder names such as
  F1 are too short to list.

**2. A label is missed if XMP escapes one of its letters by number.** List `placébo`, and deal a PNG
whose uncompressed XMP has `plac&#233;bo`, which is how Python's `ElementTree.tostring` writes the word.
`plac&#xE9;bo` goes the same way.

- *Right answer:* it's held back, by rule 2. NOTES.md says that a label also matches as XMP escapes it,
  and this isn't among README.md's limits of the search.
- *What it did:* exit 0 and `0 held back`. The reviewer's copy has the XMP. A plain deal gives just the
  usual warning of notes, and `--exact` gives none. `--strip` removes the XMP, but deals the picture too.

### For the owner to decide

I saw each of these. They may be as intended, but could hurt.

1. **Notes can reach a reviewer with no warning.** Without `--strip`, a picture that can't be stripped
   isn't counted in the warning, as NOTES.md says. A JPEG with a date and one stray byte was dealt with
   its date, and nothing on standard error. A camera that writes all its files so would never be warned of.
2. **A label in the instructions is easily missed.** README.md warns of PDF and Word, and a .docx with
   "placebo" did get through. So did plain text with `Formula A` broken over two lines, HTML with
   `plac&eacute;bo` and RTF with `plac\'e9bo`, of which it doesn't warn.
3. **A key is accepted as the instructions** if it was saved as UTF-16, has a title or `sep=,` above its
   header, or has its header in capitals, unless a listed label is in it.
4. **An earlier deal in the labeled tree is dealt again as samples.** Six pictures became 14 samples, so
   reviewers saw more repeats than the key records, and the key named coded copies and no formula.
5. **`--strip` loses more than README.md lists.** A PNG loses an orientation that's in an `orNT` chunk or
   in "Raw profile type exif" text, and a profile in "Raw profile type icc" text (rule 11). A JPEG loses a
   resolution that only Exif gives. A TIFF stack with one directory, as ImageJ can write, is dealt as one
   picture and isn't held back.
6. **A date can outlast `--strip` in a JPEG-compressed TIFF.** If a strip has one stray byte or no end
   marker, its comment stays. The strip with the stray byte still decoded to the same pixels.
7. **A name that isn't UTF-8 is changed in the key and the results.** The Latin-1 é in café.png becomes
   U+10FEE9, with no warning, so the `sample` column names no file. The checksum still identifies it.
8. **Some slips in a sheet are read as grades.** A sheet that's cut short in its last grade, from `10` to
   `1`, gives `1` and exit 0. With a ditto mark (`"`) on two rows, the first gets the second's code as its
   grade, though the second is then reported as missing.

These limits, which the owner has accepted, are as described: a label in compressed notes, in a compressed
profile or in an unusual mix of capitals is dealt, and a key can go in a reviewer's folder whose sheet was
moved.
