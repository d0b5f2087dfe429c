// Why the deal is balanced.
//
// Take any two reviewers. In the folders around the latest sample, the same one of them is ahead
// wherever either is. So their loads say who's behind, and a sample that only one of them gets goes
// to that one. That leaves neither of them two ahead, and the folders still agreeing.
part of dealing

spec fn lead(one: [Int], other: [Int], paths: [Text], folder: Str) -> Int {
  share(one, paths, folder) - share(other, paths, folder)
}

spec fn load(hand: [Int], paths: [Text], folders: [Text]) -> Int {
  folders.sum(folder => share(hand, paths, folder))
}

// Nobody is ahead of someone in one folder around `path`, and behind them in another.
spec fn folders_agree(hands: [Hand], paths: [Text], path: Str) -> Bool {
  every one in hands {
    every other in hands { agree_on(one, other, paths, path) }
  }
}

spec fn agree_on(one: [Int], other: [Int], paths: [Text], path: Str) -> Bool {
  every here: Text {
    every there: Text {
      if is_in(path, here) and is_in(path, there) {
        lead(one, other, paths, here) - lead(one, other, paths, there) <= 1
      }
    }
  }
}

// Once `order` has left a folder, it doesn't come back.
spec fn keeps_folders_together(order: [Int], paths: [Text]) -> Bool {
  every late in 1..order.size {
    every early in 0..late {
      every folder: Text {
        if has_path_in(paths, order[early], folder) and has_path_in(paths, order[late], folder) {
          has_path_in(paths, order[late - 1], folder)
        }
      }
    }
  }
}

proof fn sorting_keeps_folders_together(order: [Int], paths: [Text]) {
  require are_different_below(order, paths.size)
  require order.sorted((one, other) => folder_of(paths[one]) < folder_of(paths[other]))
  claim keeps_folders_together(order, paths)
}

// Each folder around the next sample is around the latest one too, or else nobody has had any of
// it.
proof fn next_folders_agree(hands: [Hand], paths: [Text], order: [Int], done: Int) {
  require 0 <= done < order.size, are_different_below(order, paths.size)
  require keeps_folders_together(order, paths), is_balanced(hands, paths)
  require every hand in hands {
    every sample in hand { order[..done].has(sample) }
  }

  require done == 0 or folders_agree(hands, paths, paths[order[done - 1]])
  claim folders_agree(hands, paths, paths[order[done]])

  prove every hand in hands {
    every folder: Text {
      if is_in(paths[order[done]], folder)
          and not (done > 0 and is_in(paths[order[done - 1]], folder)) {
        share(hand, paths, folder) == 0
      }
    }
  }
}

proof fn ahead_means_loaded(
  one: [Int],
  other: [Int],
  paths: [Text],
  path: Str,
  folders: [Text],
  at: Int,
) {
  require 0 <= at < folders.size, every folder in folders { is_in(path, folder) }
  require agree_on(one, other, paths, path), lead(one, other, paths, folders[at]) > 0
  claim load(one, paths, folders) > load(other, paths, folders)
}

// Nobody on the panel is ahead of anyone who isn't, in any folder around `path`.
spec fn is_due(panel: [Int], hands: [Hand], paths: [Text], path: Str) -> Bool {
  every chosen in 0..hands.size {
    every passed in 0..hands.size {
      every folder: Text {
        if panel.has(chosen) and not panel.has(passed) and is_in(path, folder) {
          lead(hands[chosen], hands[passed], paths, folder) <= 0
        }
      }
    }
  }
}

spec fn adds_to_shares(
  before: [Hand],
  after: [Hand],
  panel: [Int],
  paths: [Text],
  path: Str,
) -> Bool {
  after.size == before.size and every at in 0..after.size {
    every folder: Text {
      share(after[at], paths, folder)
        == share(before[at], paths, folder) + Int(panel.has(at) and is_in(path, folder))
    }
  }
}

proof fn giving_keeps_balance(
  before: [Hand],
  after: [Hand],
  panel: [Int],
  paths: [Text],
  path: Str,
) {
  require is_balanced(before, paths), folders_agree(before, paths, path)
  require is_due(panel, before, paths, path), adds_to_shares(before, after, panel, paths, path)
  claim is_balanced(after, paths)
  claim folders_agree(after, paths, path)
}

spec fn counted(dealt_from: DealtFrom, folder: Str, reviewer: Int) -> Int {
  counts = dealt_from.get(folder) else return 0
  counts.get(reviewer) else 0
}

spec fn has_room_for(dealt_from: DealtFrom, reviewers: Int) -> Bool {
  every _, counts in dealt_from { counts.size == reviewers }
}

spec fn counts_shares(dealt_from: DealtFrom, hands: [Hand], paths: [Text]) -> Bool {
  has_room_for(dealt_from, hands.size) and every at in 0..hands.size {
    every folder: Text {
      counted(dealt_from, folder, at) == share(hands[at], paths, folder)
    }
  }
}

spec fn are_least_loaded(panel: [Int], loads: [Int]) -> Bool {
  every chosen in 0..loads.size {
    every passed in 0..loads.size {
      if panel.has(chosen) and not panel.has(passed) { loads[chosen] <= loads[passed] }
    }
  }
}

proof fn least_loaded_are_due(
  panel: [Int],
  loads: [Int],
  hands: [Hand],
  paths: [Text],
  path: Str,
  folders: [Text],
  dealt_from: DealtFrom,
) {
  require loads.size == hands.size, are_least_loaded(panel, loads)
  require counts_shares(dealt_from, hands, paths), folders_agree(hands, paths, path)
  require every folder: Text { folders.has(folder) == is_in(path, folder) }
  require every at in 0..hands.size {
    loads[at] == folders.sum(folder => counted(dealt_from, folder, at))
  }

  claim is_due(panel, hands, paths, path)

  prove every at in 0..hands.size { loads[at] == load(hands[at], paths, folders) } by {
    sum_same(
      folders,
      folder => counted(dealt_from, folder, at),
      folder => share(hands[at], paths, folder),
    )
  }

  prove every one in 0..hands.size {
    every other in 0..hands.size {
      every at in 0..folders.size {
        if lead(hands[one], hands[other], paths, folders[at]) > 0 { loads[one] > loads[other] }
      }
    }
  } by {
    ahead_means_loaded(hands[one], hands[other], paths, path, folders, at)
  }
}
