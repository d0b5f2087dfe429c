// Some of these names start with others, and sort between a folder and its subfolders.
table Folder | prefix: Str {
  top        | ""
  a          | "a/"
  a_dash     | "a-1/"
  a_x        | "a/x/"
  a_x_deep   | "a/x/deep/"
  a_y        | "a/y/"
  ab         | "ab/"
  b_x        | "b/x/"
}

type Few = Int where 1 <= it <= 7

fn paths_in(folders: [Folder]) -> List<Text> {
  List.filled_by(folders.size, sample => "{folders[sample].prefix}{sample}.jpg")
}

fn is_even(hands: [Hand], paths: [Text], folder: Folder) -> Bool {
  counts = hands.map(hand => hand.count(sample => paths[sample].starts_with(folder.prefix)))
  counts.all(one => counts.all(other => one - other <= 1))
}

test "each sample goes once to each of the requested number of reviewers" (
  folders: List<Folder>,
  reviewers: Few,
  wanted: Few,
) {
  reviews = min(wanted, reviewers)
  hands = deal(paths_in(folders), reviewers, reviews)
  expect hands.size == reviewers
  expect hands.sum(hand => hand.size) == folders.size * reviews
  for sample in 0..folders.size { expect hands.count(hand => hand.has(sample)) == reviews }
}

test "every folder is shared evenly, at every depth" (
  batches: List<(Folder, Few)>,
  reviewers: Few,
  wanted: Few,
) {
  paths = paths_in(batches.flat_map(((folder, size)) => List.filled(size, folder)))
  hands = deal(paths, reviewers, min(wanted, reviewers))
  for folder in Folder.all { expect is_even(hands, paths, folder) }
}

test "any two reviewers have samples in common, so that they can be compared" {
  hands = deal(paths_in(List.filled(200, Folder.a)), 4, 2)
  for one in hands {
    for other in hands { expect one.any(sample => other.has(sample)) }
  }
}

test "which samples go together doesn't follow their names" {
  paths = paths_in(List.filled(4, Folder.a))
  var hands = Set<Hand>()
  for _ in 0..200 { hands.add(deal(paths, 2, 1)[0].sorted()) }
  expect hands.size == 6
}

test "a shuffle gives each order about as often" {
  var seen = Map<List<Int>, Int>()
  for _ in 0..6000 {
    var items: List<Int> = [0, 1, 2]
    shuffle(edit items)
    seen.increment(items)
  }

  expect seen.size == 6 and seen.all((_, times) => 850 < times < 1150)
}
