// Decides which reviewers get which samples. Samples and reviewers are just numbers here.
import ./counting { are_different_below }

// The samples that one reviewer gets.
pub type Hand = List<Int>

// Puts the items in an order that nobody can predict, which a seeded generator wouldn't.
pub fn shuffle(edit items: List<Int>) {
  claim is_permutation(items, old items)

  for last in reverse 1..items.size { items.swap(last, Random.below(last + 1)) }
}

fn shuffled_numbers(count: Size) -> List<Int> {
  claim result.size == count and are_different_below(result, count)
  claim every number in 0..count { result.has(number) }

  var numbers = List.filled_by(count, number => number)
  shuffle(edit numbers)
  numbers
}

// Returns a hand for each reviewer. `paths` are the samples' paths in the labeled tree, and each
// sample goes to `reviews` reviewers.
//
// Each goes to those who have had the fewest from the folders around it. As each folder is finished
// before the next is begun, no folder then disagrees with another about whose turn it is, and so
// all of them stay even at once.
pub fn deal(paths: [Text], reviewers: Size, reviews: Size) -> List<Hand> {
  require reviews <= reviewers
  claim result.size == reviewers
  claim every sample in 0..paths.size { result.count(hand => hand.has(sample)) == reviews }
  claim every hand in result { are_different_below(hand, paths.size) }

  var hands = List.filled(reviewers, List<Int>())
  var dealt_from = Map<Text, List<Int>>()  // for each folder, how many each reviewer has had
  order = folder_by_folder(paths)
  for done, sample in order {
    invariant every other: Int {
      hands.count(hand => hand.has(other)) == if order[..done].has(other) { reviews } else { 0 }
    }

    invariant every hand in hands { are_different_below(hand, paths.size) }

    folders = folders_around(paths[sample])
    var loads = List.filled(reviewers, 0)
    for folder in folders {
      counts = dealt_from.get(folder) else continue
      for reviewer, count in counts { loads[reviewer] += count }
    }

    panel = least_loaded(loads, reviews)
    give(sample, panel, edit hands)
    for folder in folders {
      edit counts = dealt_from.get_or_insert_by(folder, () => List.filled(reviewers, 0))
      for reviewer in panel { counts[reviewer] += 1 }
    }
  }

  hands
}

fn give(sample: Int, panel: [Int], edit hands: List<Hand>) {
  proved require are_different_below(panel, hands.size)
  proved require hands.count(hand => hand.has(sample)) == 0
  claim hands.size == old hands.size
  claim hands.count(hand => hand.has(sample)) == panel.size
  claim every other: Int {
    other == sample
      or hands.count(hand => hand.has(other)) == (old hands).count(hand => hand.has(other))
  }

  claim every at, hand in hands {
    hand == if panel.has(at) { (old hands)[at] + [sample] } else { (old hands)[at] }
  }

  for done, reviewer in panel {
    invariant every at, hand in hands {
      hand == if panel[..done].has(at) { (old hands)[at] + [sample] } else { (old hands)[at] }
    }

    invariant every at, hand in hands { hand.has(sample) == panel[..done].has(at) }

    hands[reviewer].push(sample)
  }
}

// Returns the samples with all that's below a folder kept together, and otherwise at random.
fn folder_by_folder(paths: [Text]) -> List<Int> {
  claim are_different_below(result, paths.size)
  claim every sample in 0..paths.size { result.has(sample) }

  var samples = shuffled_numbers(paths.size)
  samples.sort_by(sample => folders_around(paths[sample]))
  samples
}

// For a/b/c.jpg, returns "", "a" and "a/b".
fn folders_around(path: Str) -> List<Text> {
  var folders: List<Text> = [""]
  for at, byte in path.bytes {
    if byte == '/' { folders.push(path[..at]) }
  }

  folders
}

// Returns the `count` reviewers whose loads are lowest. Ties are broken at random, so that the same
// reviewers aren't always paired.
fn least_loaded(loads: [Int], count: Size) -> List<Int> {
  require count <= loads.size
  claim result.size == count and are_different_below(result, loads.size)

  var reviewers = shuffled_numbers(loads.size)
  reviewers.sort_by_int(reviewer => loads[reviewer])
  reviewers.truncate(count)
  reviewers
}
