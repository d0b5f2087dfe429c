# Notes

## Open questions
None.

## Rules that must always hold
README.md's limits give the known cases in which the program falls short of these.

1. Each sample goes to exactly the requested number of different reviewers.
2. A file that contains a listed label reaches no reviewer, however XML escapes the label in UTF-8, and
   no copy has one in its filler.
3. No copy links back to an original or to its own repeat: not as a link on the disk, and not by its
   name, times, mode or place in any order. Unless the deal was given `--exact` or warned of sizes, its
   size and its checksum don't pair it with its repeat either.
4. The sets are balanced: no reviewer has two samples more than another, of any folder or in all.
5. A grade is never put against the wrong sample, and never dropped without a word.
6. No reviewer's folder appears until it's complete and its key is safely saved, out of the reviewers'
   reach.
7. The originals, an earlier deal and an earlier key are never changed.
8. No key or new deal is ever left in a reviewer's folder, whichever deal made that folder, and no
   recognized key or reviewer's folder is ever dealt as samples.
9. With `--strip`, no sample's note reaches a reviewer: two pictures that differ only in their notes
   are stripped to the same bytes.
10. A stripped copy shows the same pixels as its sample, in the same colors and the same way up, and
    padding never spoils a JPEG that only lacks its end.
11. No file, however damaged, makes the stripping crash, hang or fill the memory.
12. When a deal with `--instructions` succeeds, every reviewer has the same, complete instructions. They
    never take the place of a copy or a sheet.

## Other rules

### Samples and copies
- Every regular file in the tree that isn't skipped or held back is a sample, even an empty one or one
  with the same bytes as another. A file that can't be read stops the deal, and so does having no sample
  left.
- A label in the original is reported first, then a key, then a file that can't be stripped, and then a
  label that appears once it's stripped. The key's checksum is always the original's.
- A file counts as a key if its first line that isn't blank names the columns `code`, `reviewer`, `sample`
  and `repeat_of`.
- The copies keep an extension only if all the samples share it and it has no label in it. It's put in
  lower case, and .jpeg and .tiff become .jpg and .tif. A file that's held back has no say in the copies'
  extension or padding.
- A code is eight consonants.
- Repeats don't count toward `--reviews` or the balance.
- Copies and instructions have mode 444, sheets 644 and reviewers' folders 755, whatever the umask, and
  all are dated 2000-01-01 UTC. `--out` itself and the key are private to whoever dealt them.

### Options
- An option can't be given twice, so several lists of labels have to be joined into one.
- Reviewers' names have to differ by more than case, and be usable as folder names that aren't hidden.

### Labels
- The list of labels is UTF-8 and can't be empty. Blank lines, and any kind of space around a label, are
  ignored. A line ends with LF, CR LF or CR. The digits around a comma have to be 0 to 9.
- Only a sample's bytes are searched, since its name is expected to be labeled. A label matches inside a
  longer word, in UTF-8, UTF-16, Latin-1 or Windows-1252, and in any case. Outside ASCII, that means
  as it's listed, all lower, all upper, or with a capital on its first word or on each, with its
  accents composed or not. It also matches as XMP escapes it, as in `R&amp;D`, and as it looks in the
  list, without any invisible characters and with plain, single spaces.
- In UTF-8, a decimal or hex escape may have any leading zeros, all five of XML's named ones count, and
  an escape's own letters may be in any case. An escape needs its semicolon, and is read just once. The
  byte that's reported is where the match starts.

### Padding
- Samples are padded only if the copies keep the extension .jpg, .png or .tif. The warning about sizes is
  given even if there are no repeats.
- Filler is random bytes and then zeros, and the number of zeros is drawn afresh for each copy, whatever
  its sample.
- If a sample starts as a JPEG, whatever its extension, and can't be followed to its end marker, its
  filler starts with 129 end markers, in place of as many bytes of zeros. There's no warning.
- Filler that would spell or finish a label is drawn again. If the list leaves no filler that will do, or
  those end markers would make a label, the deal fails and suggests `--exact`.

### Stripping
- `--strip` knows .jpg, .jpeg, .png, .tif and .tiff, in any case.
- The warning of notes is given once, and says how many dealt samples have them. It doesn't count a bare
  orientation, the order of a picture's parts, or a zero that puts a part of a TIFF at an even offset.
- An orientation is written in one form, and left out if it's upright or isn't from 1 to 8.
- An extended sequential JPEG counts as baseline. A lossless, hierarchical or arithmetic one is held
  back, as is one with stray bytes between its segments, or without a table or a piece of its profile.
  After the first scan, even Exif, a profile, or a JFIF or Adobe header is a note. So are Adobe's flags.
- A PNG's color information is its gAMA, cHRM, sRGB, iCCP, sBIT, cICP, mDCV and cLLI. Its background
  color and the name that it gives its profile are notes. It's held back if a chunk that would stay is
  repeated, is the wrong size or follows the pixels, or if any chunk interrupts the pixels.
- A TIFF's thumbnail is a directory that's marked as reduced, or is in Exif's form, wherever it is. A
  TIFF is held back if it's a camera's raw data, if a tag that would stay is repeated or has the wrong
  type or too many values, or if something that would stay overlaps another part of the page. Its Exif
  and GPS directories are dropped unread, so damage that's only in those doesn't hold it back.
- In a TIFF, what follows the last row of an uncompressed strip or tile is a note, unless its colors are
  subsampled. So are the notes in JPEG-compressed strips, tiles and tables.

### Instructions
- The instructions are read once, before anything is printed, so a later change reaches no reviewer. They
  may be empty or hidden. A link to them is followed, and they get the link's name. A disk that fails or
  fills as they're written fails the deal as it would for a copy, after what's left out has been listed.
- The instructions' name could be taken for a copy's if what's before its first dot is a code in any
  case, whatever the extension. As with reviewers' names, spaces around it don't make it differ.

### Where things may go
- Links are followed to decide where `--out`, `--key`, the labeled tree and the instructions are. Whoever
  can change a link on the way to `--key` is trusted.
- A folder directly in a `.unfinished` also counts as a reviewer's, since a deal may be about to hand
  it over. A copy's extension is all that follows the first dot, and a folder is never a sheet or a copy.
- A tree that is or holds a reviewer's folder is refused before anything is printed or written, and the
  error gives the folder's real path. A tree that's only inside a reviewer's folder may be dealt.
- `--out` and `--key` are checked before anything is printed. If `--key` comes to lead into `--out`, or
  either into a reviewer's folder, only during the deal, that's noticed after the copying. The files that
  were held back or skipped have then been listed, and the copies are removed.

### A deal that doesn't finish
- A deal that fails or is interrupted before its key is saved removes its copies, however long that
  takes. One that's killed, gets a second Ctrl-C, or fails later, may leave the key and `.unfinished`
  in `--out`. Remove them and deal again.
- If a link or a folder on the way to `--out` is changed while the copies are made, the deal fails.
  It removes its own copies, and may leave their empty folder.

### Sheets
- A sheet needs the columns `code` and `grade`, and may have others. Its header decides whether
  commas, semicolons, tabs or bars separate them.
- The same grade may be returned twice. An unknown code, or two different grades for one code, stops
  `unblind` before it prints anything.
