// Decides which reviewers get which samples. Samples and reviewers are just numbers here.
part proofs/balance

import ./counting { are_different_below }

// The samples that one reviewer gets.
pub type Hand = List<Int>

// For each folder, how many of its samples each reviewer has had.
type DealtFrom = Map<Text, List<Int>>

// A folder is written as the start of its paths, such as "a/b/", and "" is the whole tree.
pub spec fn is_in(path: Str, folder: Str) -> Bool {
  path.starts_with(folder) and (folder.size == 0 or folder[folder.size - 1] == '/')
}

pub spec fn has_path_in(paths: [Text], sample: Int, folder: Str) -> Bool {
  0 <= sample < paths.size and is_in(paths[sample], folder)
}

pub spec fn share(hand: [Int], paths: [Text], folder: Str) -> Int {
  hand.count(sample => has_path_in(paths, sample, folder))
}

// No reviewer has two samples more than another, of any folder or in all.
pub spec fn is_balanced(hands: [Hand], paths: [Text]) -> Bool {
  every one in hands {
    every other in hands {
      every folder: Text { share(one, paths, folder) <= share(other, paths, folder) + 1 }
    }
  }
}

// Puts the items in an order that nobody can predict, which a seeded generator wouldn't.
pub fn shuffle(edit items: List<Int>) {
  claim is_permutation(items, old items)

  for last in reverse 1..items.size { items.swap(last, Random.below(last + 1)) }
}

fn shuffled_numbers(count: Size) -> List<Int> {
  claim result.size == count and are_different_below(result, count)
  claim every number in 0..count { result.has(number) }

  var numbers = List.filled_by(count, number => number)
  shuffle(edit numbers)
  numbers
}

// Returns a hand for each reviewer. `paths` are the samples' paths in the labeled tree, and each
// sample goes to `reviews` reviewers.
//
// Each goes to those who have had the fewest from the folders around it. As each folder is finished
// before the next is begun, no folder then disagrees with another about whose turn it is, and so
// all of them stay even at once (see proofs/balance.stet).
pub fn deal(paths: [Text], reviewers: Size, reviews: Size) -> List<Hand> {
  require reviews <= reviewers
  claim result.size == reviewers
  claim every sample in 0..paths.size { result.count(hand => hand.has(sample)) == reviews }
  claim every hand in result { are_different_below(hand, paths.size) }
  claim result.sum(hand => hand.size) == reviews * paths.size
  claim is_balanced(result, paths)

  var hands = List.filled(reviewers, List<Int>())
  var dealt_from = DealtFrom()
  order = folder_by_folder(paths)
  for done, sample in order {
    invariant every other: Int {
      hands.count(hand => hand.has(other)) == if order[..done].has(other) { reviews } else { 0 }
    }

    invariant hands.sum(hand => hand.size) == reviews * done
    invariant every hand in hands {
      every given in hand { order[..done].has(given) }
    }

    // The hands are even after every sample, and not just at the end.
    invariant is_balanced(hands, paths) and counts_shares(dealt_from, hands, paths)

    // The folders that aren't finished agree about whose turn it is.
    invariant done == 0 or folders_agree(hands, paths, paths[order[done - 1]])

    proof next_folders_agree(hands, paths, order, done)
    spec before = hands
    folders = folders_around(paths[sample])
    loads = loads_in(folders, dealt_from, reviewers)
    panel = least_loaded(loads, reviews)
    proof least_loaded_are_due(panel, loads, hands, paths, paths[sample], folders, dealt_from)
    give(sample, panel, edit hands)
    record(folders, panel, reviewers, edit dealt_from)
    prove adds_to_shares(before, hands, panel, paths, paths[sample])
    proof giving_keeps_balance(before, hands, panel, paths, paths[sample])
  }

  hands
}

// Returns how many samples each reviewer has had from these folders, added together.
fn loads_in(folders: [Text], dealt_from: DealtFrom, reviewers: Size) -> List<Int> {
  proved require has_room_for(dealt_from, reviewers)
  claim result.size == reviewers
  claim every at in 0..reviewers {
    result[at] == folders.sum(folder => counted(dealt_from, folder, at))
  }

  var loads = List.filled(reviewers, 0)
  for folder in folders {
    counts = dealt_from.get(folder) else continue
    for reviewer, count in counts { loads[reviewer] += count }
  }

  loads
}

// Counts one more sample from each of the folders for each reviewer on the panel.
fn record(folders: [Text], panel: [Int], reviewers: Size, edit dealt_from: DealtFrom) {
  proved require folders.all_distinct(folder => folder) and are_different_below(panel, reviewers)
  proved require has_room_for(dealt_from, reviewers)
  claim has_room_for(dealt_from, reviewers)
  claim every folder: Text {
    every at in 0..reviewers {
      counted(dealt_from, folder, at)
        == counted(old dealt_from, folder, at) + Int(folders.has(folder) and panel.has(at))
    }
  }

  for done, folder in folders {
    invariant has_room_for(dealt_from, reviewers)
    invariant every other: Text {
      every at in 0..reviewers {
        counted(dealt_from, other, at)
          == counted(old dealt_from, other, at) + Int(folders[..done].has(other) and panel.has(at))
      }
    }

    add_one_each(panel, edit dealt_from.get_or_insert_by(folder, () => List.filled(reviewers, 0)))
  }
}

fn add_one_each(panel: [Int], edit counts: List<Int>) {
  proved require are_different_below(panel, counts.size)
  claim counts.size == old counts.size
  claim every at in 0..counts.size { counts[at] == (old counts)[at] + Int(panel.has(at)) }

  for reviewer in panel { counts[reviewer] += 1 }
}

fn give(sample: Int, panel: [Int], edit hands: List<Hand>) {
  proved require are_different_below(panel, hands.size)
  proved require hands.count(hand => hand.has(sample)) == 0
  claim hands.size == old hands.size
  claim hands.count(hand => hand.has(sample)) == panel.size
  claim hands.sum(hand => hand.size) == (old hands).sum(hand => hand.size) + panel.size
  claim every other: Int {
    other == sample
      or hands.count(hand => hand.has(other)) == (old hands).count(hand => hand.has(other))
  }

  claim every at, hand in hands {
    hand == if panel.has(at) { (old hands)[at] + [sample] } else { (old hands)[at] }
  }

  for done, reviewer in panel {
    invariant every at, hand in hands {
      hand == if panel[..done].has(at) { (old hands)[at] + [sample] } else { (old hands)[at] }
    }

    hands[reviewer].push(sample)
  }
}

// Returns the samples with all that's below a folder kept together, and otherwise at random.
fn folder_by_folder(paths: [Text]) -> List<Int> {
  claim result.size == paths.size and are_different_below(result, paths.size)
  claim every sample in 0..paths.size { result.has(sample) }
  claim keeps_folders_together(result, paths)

  var samples = shuffled_numbers(paths.size)
  samples.sort_by(sample => folder_of(paths[sample]))
  proof sorting_keeps_folders_together(samples, paths)
  samples
}

// For a/b/c.jpg, returns "a/b/".
fn folder_of(path: Str) -> Str {
  claim every folder: Text { is_in(path, folder) == is_in(result, folder) }

  if path.find_last('/') is some(slash) { path[..slash + 1] } else { "" }
}

// For a/b/c.jpg, returns "", "a/" and "a/b/".
fn folders_around(path: Str) -> List<Text> {
  claim result.all_distinct(folder => folder)
  claim every folder: Text { result.has(folder) == is_in(path, folder) }

  var folders: List<Text> = [""]
  for at, byte in path.bytes {
    if byte == '/' { folders.push(path[..at + 1]) }
  }

  folders
}

// Returns the `count` reviewers whose loads are lowest. Ties are broken at random, so that the same
// reviewers aren't always paired.
fn least_loaded(loads: [Int], count: Size) -> List<Int> {
  require count <= loads.size
  claim result.size == count and are_different_below(result, loads.size)
  claim are_least_loaded(result, loads)

  var reviewers = shuffled_numbers(loads.size)
  reviewers.sort_by_int(reviewer => loads[reviewer])
  reviewers.truncate(count)
  reviewers
}
