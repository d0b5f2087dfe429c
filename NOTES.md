# Notes

## Open questions
- **May a copy's bytes differ from its sample's?** The spec says "copies", so by default they don't.
  But then a reviewer who compares sizes or checksums can pair a repeat with its first showing.
  `--pad` prevents that by adding filler after each picture. Should it be the default? Either way, the
  pixels of a repeat are the same, and whatever a camera wrote inside a picture, such as the time it
  was taken, stays there.
- **What should a set be balanced over?** The spec doesn't say. Here it's every folder of the labeled
  tree, at every depth, so it doesn't matter which level names the formula.

## Rules that must always hold
1. Each sample goes to exactly the requested number of different reviewers.
2. A file that contains a listed label reaches no reviewer.
3. No copy links back to an original or to its own repeat: not as a link on the disk, and not by its
   name, times, mode or place in any order.
4. The sets are balanced: no reviewer has two samples more than another, of any folder or in all.
5. A grade is never put against the wrong sample, and never dropped without a word.
6. No reviewer's folder appears until it's complete and its key is safely saved, out of the reviewers'
   reach.
7. The originals, an earlier deal and an earlier key are never changed.
