// Decides which reviewers get which samples. Samples and reviewers are just numbers here.

// The samples that one reviewer gets.
pub type Hand = List<Int>

// Puts the items in an order that nobody can predict, which a seeded generator wouldn't.
pub fn shuffle(edit items: List<Int>) {
  for last in reverse 1..items.size { items.swap(last, Random.below(last + 1)) }
}

// Returns a hand for each reviewer. `paths` are the samples' paths in the labeled tree, and each
// sample goes to `reviews` reviewers.
//
// Each goes to those who have had the fewest from the folders around it. As each folder is finished
// before the next is begun, no folder then disagrees with another about whose turn it is, and so
// all of them stay even at once.
pub fn deal(paths: [Text], reviewers: Size, reviews: Size) -> List<Hand> {
  require reviews <= reviewers

  var hands = List.filled(reviewers, List<Int>())
  var dealt_from = Map<Text, List<Int>>()  // for each folder, how many each reviewer has had
  for sample in folder_by_folder(paths) {
    folders = folders_around(paths[sample])
    var loads = List.filled(reviewers, 0)
    for folder in folders {
      counts = dealt_from.get(folder) else continue
      for reviewer, count in counts { loads[reviewer] += count }
    }

    panel = least_loaded(loads, reviews)
    for reviewer in panel { hands[reviewer].push(sample) }
    for folder in folders {
      edit counts = dealt_from.get_or_insert_by(folder, () => List.filled(reviewers, 0))
      for reviewer in panel { counts[reviewer] += 1 }
    }
  }

  hands
}

// Returns the samples with all that's below a folder kept together, and otherwise at random.
fn folder_by_folder(paths: [Text]) -> List<Int> {
  var samples = List.filled_by(paths.size, sample => sample)
  shuffle(edit samples)
  samples.sort_by(sample => folders_around(paths[sample]))
  samples
}

// For a/b/c.jpg, returns "", "a" and "a/b".
fn folders_around(path: Str) -> List<Text> {
  var folders: List<Text> = [""]
  for at, byte in path.bytes {
    if byte == '/' { folders.push(path[..at]) }
  }

  folders
}

// Returns the `count` reviewers whose loads are lowest. Ties are broken at random, so that the same
// reviewers aren't always paired.
fn least_loaded(loads: [Int], count: Size) -> List<Int> {
  require count <= loads.size

  var reviewers = List.filled_by(loads.size, reviewer => reviewer)
  shuffle(edit reviewers)
  reviewers.sort_by_int(reviewer => loads[reviewer])
  reviewers.truncate(count)
  reviewers
}
