# Notes

## Open questions
- **Is it enough that a zip blurs how well a picture compresses, without hiding it?** If one formula's
  pictures compress by a tenth and another's not at all, the first has the smaller zipped copy in up
  to four pairs of five, whichever samples are larger. Hiding that would take compressing each sample
  to measure it, or more filler than the ticket allows.
- **Should a reviewer's folder be recognized when it has no copy or no sheet?** It isn't, since the
  ticket counts only a folder that has both. So a key can still go to a reviewer who was dealt nothing,
  or whose grades.csv has been moved. Closing that would take a mark in each folder.

## Rules that must always hold
1. Each sample goes to exactly the requested number of different reviewers.
2. A file that contains a listed label reaches no reviewer, and no copy has one in its filler.
3. No copy links back to an original or to its own repeat: not as a link on the disk, and not by its
   name, times, mode or place in any order.
4. The sets are balanced: no reviewer has two samples more than another, of any folder or in all.
5. A grade is never put against the wrong sample, and never dropped without a word.
6. No reviewer's folder appears until it's complete and its key is safely saved, out of the reviewers'
   reach.
7. The originals, an earlier deal and an earlier key are never changed.
8. No key or new deal is ever left in a reviewer's folder, whichever deal made that folder.
9. Unless the deal was given `--exact` or warned of sizes, no copy's size or checksum pairs it with its
   repeat.

## Other rules
- Every regular file in the tree is a sample, even an empty one or one with the same bytes as another.
  Hidden files and folders, links, pipes and devices are skipped. A file that can't be read stops the
  deal, and so does having no sample left.
- Only a file's bytes are searched, since its name is expected to be labeled. A label matches inside a
  longer word, in UTF-8, UTF-16, Latin-1 or Windows-1252, and in any case. Outside ASCII, that means
  as it's listed, all lower, all upper, or with a capital on its first word or on each, with its
  accents composed or not. It also matches as XMP escapes it, as in `R&amp;D`, and as it looks in the
  list, without any invisible characters and with plain, single spaces.
- The list of labels is UTF-8 and can't be empty. Blank lines and spaces around a label are ignored.
- An option can't be given twice, so several lists of labels have to be joined into one.
- The copies keep an extension only if all the samples share it and it has no label in it. It's put in
  lower case, and .jpeg and .tiff become .jpg and .tif.
- Balance is over every folder at every depth. A formula's total over several folders, or one that
  only the files' names give, is left to fair chance.
- Samples are padded just if the copies keep the extension .jpg, .png or .tif. Otherwise the warning
  about sizes is given even if there are no repeats.
- A padded copy is larger than the largest sample by a quarter plus 4,096 bytes. Its filler is random
  bytes and then zeros, and the number of zeros is drawn afresh for each copy, whatever its sample.
- Filler that would spell or finish a label is drawn again. If the list leaves no filler that will do,
  the deal fails and suggests `--exact`.
- A code is eight consonants, and no two copies in a deal share one, even for different reviewers.
- Each reviewer gets two repeats unless `--repeats` says otherwise. They're of different samples,
  chosen at random, and don't count toward `--reviews` or the balance. A deal is refused if a reviewer
  has fewer samples than that.
- A repeat is never next to its first showing in the order of the codes, unless the reviewer has just
  one sample.
- Reviewers' names have to differ by more than case, and be usable as folder names that aren't hidden.
- Copies have mode 444, sheets 644 and reviewers' folders 755, whatever the umask, and all are dated
  2000-01-01 UTC. `--out` itself and the key are private to whoever dealt them.
- `--out` and `--key` have to be new, in folders that exist and outside the labeled tree, and the key
  can't be in `--out`. Links are followed to decide that. One that leads into `--out` only once the
  deal has made it is noticed after the copying, and the copies are then removed.
- A folder directly in a `.unfinished` also counts as a reviewer's, since a deal may be about to hand
  it over. A copy's extension is all that follows the first dot, and a folder is never a sheet or a copy.
- `--out` and `--key` are checked against reviewers' folders before anything is printed, and again
  before the key is saved. If a path comes to lead into one only during the deal, the files that were
  held back or skipped have already been listed, and the copies are then removed.
- Whoever can change a link on the way to `--key` is trusted.
- A deal that fails or is interrupted before its key is saved removes its copies, however long that
  takes. One that's killed, gets a second Ctrl-C, or fails later, may leave the key and `.unfinished`
  in `--out`. Remove them and deal again.
- If a link or a folder on the way to `--out` is changed while the copies are made, the deal fails.
  It removes its own copies, and may leave their empty folder.
- A sheet needs the columns `code` and `grade`, and may have others. Its header decides whether
  commas, semicolons, tabs or bars separate them. A grade is any text. A repeat agrees if its two
  grades are the same apart from case.
- The same grade may be returned twice. An unknown code, or two different grades for one code, stops
  `unblind` before it prints anything.
- In the results, a cell that a spreadsheet would run as a formula gets a `'` in front.
