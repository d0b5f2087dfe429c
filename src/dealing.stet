// Decides which reviewers get which samples. Samples and reviewers are just numbers here.
part proofs/balance

import ./counting { are_different_below }

// The samples that one reviewer gets.
pub type Hand = List<Int>

// Something that's directly in a folder: a sample, or a subfolder with all that's below it.
type Entry = sample(Int) | subfolder(Text)

// A folder is written as the start of its paths, such as "a/b/", and "" is the whole tree.
pub spec fn is_in(path: Str, folder: Str) -> Bool {
  path.starts_with(folder) and (folder.size == 0 or folder[folder.size - 1] == '/')
}

pub spec fn has_path_in(paths: [Text], sample: Int, folder: Str) -> Bool {
  0 <= sample < paths.size and is_in(paths[sample], folder)
}

pub spec fn share(hand: [Int], paths: [Text], folder: Str) -> Int {
  hand.count(sample => has_path_in(paths, sample, folder))
}

// No reviewer has two samples more than another, of any folder or in all.
pub spec fn is_balanced(hands: [Hand], paths: [Text]) -> Bool {
  every one in hands {
    every other in hands {
      every folder: Text { share(one, paths, folder) <= share(other, paths, folder) + 1 }
    }
  }
}

// Puts the items in an order that nobody can predict, which a seeded generator wouldn't.
pub fn shuffle<T>(edit items: List<T>) {
  claim is_permutation(items, old items)

  for last in reverse 1..items.size { items.swap(last, Random.below(last + 1)) }
}

// Returns a hand for each reviewer. `paths` are the samples' paths in the labeled tree, and each
// sample goes to `reviews` reviewers.
//
// Each folder is dealt by itself, and only then is it decided whose hands those are. If reviewers
// took turns through the tree, the same one could get the same formula in batch after batch.
pub fn deal(paths: [Text], reviewers: Size, reviews: Size) -> List<Hand> {
  require reviews <= reviewers
  claim result.size == reviewers
  claim every sample in 0..paths.size { result.count(hand => hand.has(sample)) == reviews }
  claim every hand in result { are_different_below(hand, paths.size) }
  claim result.sum(hand => hand.size) == reviews * paths.size
  claim is_balanced(result, paths)

  samples = List.filled_by(paths.size, sample => sample)
  var hands = deal_part(samples, "", paths, reviewers, reviews)
  shuffle(edit hands)
  hands
}

// Deals some of the samples that are below `folder`, into hands that belong to nobody yet.
fn deal_part(
  samples: [Int],
  folder: Str,
  paths: [Text],
  reviewers: Size,
  reviews: Size,
) -> List<Hand> {
  proved require reviews <= reviewers and are_different_below(samples, paths.size)
  proved require are_all_in(samples, paths, folder)
  claim result.size == reviewers and is_deal_of(result, samples, paths, reviews)

  if samples.size <= 1 {
    hands = List.filled(reviews, copy samples) + List.filled(reviewers - reviews, Hand())
    proof lone_sample_is_dealt(hands, samples, paths, reviews)
    return hands
  }

  var entries = Set.of(samples.map(sample => entry_of(sample, folder, paths))).keys()
  prove every sample in samples { entries.has(entry_of(sample, folder, paths)) }
  if entries is [:subfolder(inner)] { return deal_part(samples, inner, paths, reviewers, reviews) }

  shuffle(edit entries)
  (one, other) = split(samples, Set.of(entries[..entries.size / 2]), folder, paths)
  one_deal = deal_part(one, folder, paths, reviewers, reviews)
  other_deal = deal_part(other, folder, paths, reviewers, reviews)

  // One half's small hands go with the other's large ones, and otherwise they're paired at random.
  (rising, falling) = (by_size(one_deal), by_size(other_deal).reversed())
  joined = List.filled_by(reviewers, at => rising[at] + falling[at])
  proof order_of_hands_is_free(one_deal, rising, one, paths, reviews)
  proof order_of_hands_is_free(other_deal, falling, other, paths, reviews)
  proof joining_keeps_balance(joined, rising, falling, one, other, paths, reviews)
  proof joining_keeps_samples(joined, rising, falling, samples, one, other, reviews)
  joined
}

// For a/b/c.jpg in the folder "a/", returns the subfolder "a/b/".
fn entry_of(sample: Int, folder: Str, paths: [Text]) -> Entry {
  path = paths[sample]
  slash = path[folder.size..].find('/') else return :sample(sample)
  :subfolder(path[..folder.size + slash + 1])
}

// Returns the samples that are in the chosen entries of `folder`, and the rest.
fn split(samples: [Int], chosen: Set<Entry>, folder: Str, paths: [Text]) -> (List<Int>, List<Int>) {
  proved require are_different_below(samples, paths.size) and are_all_in(samples, paths, folder)
  claim are_halves_of(result.0, result.1, samples)
  claim divide_no_subfolder(result.0, result.1, paths)

  (
    samples.filter(sample => chosen.has(entry_of(sample, folder, paths))),
    samples.filter(sample => not chosen.has(entry_of(sample, folder, paths))),
  )
}

// Returns the hands from the smallest to the largest, with ties broken at random.
fn by_size(hands: [Hand]) -> List<Hand> {
  claim is_permutation(result, hands)
  claim result.sorted((one, other) => one.size < other.size)

  var ordered = copy hands
  shuffle(edit ordered)
  ordered.sort_by_int(hand => hand.size)
  ordered
}
