// Some of these names start with others, and sort between a folder and its subfolders.
table Folder | prefix: Str {
  top        | ""
  a          | "a/"
  a_dash     | "a-1/"
  a_x        | "a/x/"
  a_x_deep   | "a/x/deep/"
  a_y        | "a/y/"
  ab         | "ab/"
  b_x        | "b/x/"
}

type Few = Int where 1 <= it <= 7
type Batches = List<(Folder, Few)> where it.size <= 64

fn paths_in(folders: [Folder]) -> List<Text> {
  List.filled_by(folders.size, sample => "{folders[sample].prefix}{sample}.jpg")
}

fn is_even(hands: [Hand], paths: [Text], folder: Folder) -> Bool {
  counts = hands.map(hand => hand.count(sample => paths[sample].starts_with(folder.prefix)))
  counts.all(one => counts.all(other => one - other <= 1))
}

test "each sample goes once to each of the requested number of reviewers" (
  folders: List<Folder>,
  reviewers: Few,
  wanted: Few,
) {
  reviews = min(wanted, reviewers)
  hands = deal(paths_in(folders), reviewers, reviews)
  expect hands.size == reviewers
  expect hands.sum(hand => hand.size) == folders.size * reviews
  for sample in 0..folders.size { expect hands.count(hand => hand.has(sample)) == reviews }
}

test "every folder is shared evenly, at every depth" (
  batches: Batches,
  reviewers: Few,
  wanted: Few,
) {
  paths = paths_in(batches.flat_map(((folder, size)) => List.filled(size, folder)))
  hands = deal(paths, reviewers, min(wanted, reviewers))
  for folder in Folder.all { expect is_even(hands, paths, folder) }
}

// Returns a study with a pilot of this many photographs, and then batches that are all alike.
fn batches_after(pilot: Size, batches: Size, batch: [Text]) -> List<Text> {
  var paths = List.filled_by(pilot, number => "a-pilot/{number}.jpg")
  for number in 0..batches {
    for path in batch { paths.push("batch{number}/{path}") }
  }

  paths
}

test "after an odd pilot, neither reviewer gets every batch's placebo" {
  paths = batches_after(1, 40, ["active/1.jpg", "placebo/1.jpg"])
  for hand in deal(paths, 2, 1) {
    expect 0 < hand.count(sample => paths[sample].contains("placebo")) < 40
  }
}

// Each batch moves a share by less than one, either way. If the batches are dealt by fair draws,
// 400 of them move it by 60 less often than once in ten million times.
test "a formula that's spread over many batches favors no reviewer" {
  (reviewers, reviews) = each((2, 1), (3, 1), (3, 2), (4, 2))
  formulas: List<Text> = ["active", "placebo"]
  sizes = [each(1..=2), each(1..=3)]
  batch = [0, 1].flat_map(at => List.filled_by(sizes[at], n => "{formulas[at]}/{n}.jpg"))
  paths = batches_after(each(0..=2), 400, batch)
  for hand in deal(paths, reviewers, reviews) {
    for at, formula in formulas {
      fair_share = 400 * sizes[at] * reviews / reviewers
      expect (hand.count(sample => paths[sample].contains(formula)) - fair_share).abs() < 60
    }
  }
}

test "any of three reviewers may get the only active photograph" {
  paths: List<Text> = ["active/1.jpg", "placebo/1.jpg", "placebo/2.jpg"]
  var holders = Set<Int?>()
  for _ in 0..90 {
    holders.add(deal(paths, 3, 1).find_where(hand => hand.has(0)))
  }

  expect holders.size == 3
}

// If the draws are fair, a count is 90 from its share less often than once in a hundred million.
test "each reviewer is as likely as any other to get each sample" {
  (reviewers, reviews) = each((2, 1), (3, 1), (3, 2), (5, 2))
  folders = List.filled(each(0..=2), Folder.a)
    + List.filled(each(0..=1), Folder.a_x)
    + List.filled(each(1..=2), Folder.b_x)
  paths = paths_in(folders)
  deals = List.filled_by(900, _ => deal(paths, reviewers, reviews))
  for reviewer in 0..reviewers {
    for sample in 0..paths.size {
      times = deals.count(hands => hands[reviewer].has(sample))
      expect (times - 900 * reviews / reviewers).abs() < 90
    }
  }
}

test "any two reviewers have samples in common, so that they can be compared" {
  hands = deal(paths_in(List.filled(200, Folder.a)), 4, 2)
  for one in hands {
    for other in hands { expect one.any(sample => other.has(sample)) }
  }
}

test "which samples go together doesn't follow their names" {
  paths = paths_in(List.filled(4, Folder.a))
  var hands = Set<Hand>()
  for _ in 0..200 { hands.add(deal(paths, 2, 1)[0].sorted()) }
  expect hands.size == 6
}

test "a shuffle gives each order about as often" {
  var seen = Map<List<Int>, Int>()
  for _ in 0..6000 {
    var items: List<Int> = [0, 1, 2]
    shuffle(edit items)
    seen.increment(items)
  }

  expect seen.size == 6 and seen.all((_, times) => 850 < times < 1150)
}
