// Why the deal is balanced.
//
// Take two halves that are each balanced, and any folder. If it has all of their samples, then the
// small shares of one half are joined to the large shares of the other. If it doesn't, then one
// half has none of it, and the other's shares stay as they were.
part of dealing

spec fn are_all_in(samples: [Int], paths: [Text], folder: Str) -> Bool {
  every sample in samples { has_path_in(paths, sample, folder) }
}

spec fn are_none_in(samples: [Int], paths: [Text], folder: Str) -> Bool {
  every sample in samples { not has_path_in(paths, sample, folder) }
}

// The hands hold just these samples, and `reviews` of them hold each.
spec fn hold_just(hands: [Hand], samples: [Int], reviews: Int) -> Bool {
  hands.sum(hand => hand.size) == reviews * samples.size
    and (every sample in samples { hands.count(hand => hand.has(sample)) == reviews })
    and every hand in hands {
      hand.all_distinct(sample => sample) and every sample in hand { samples.has(sample) }
    }
}

spec fn is_deal_of(hands: [Hand], samples: [Int], paths: [Text], reviews: Int) -> Bool {
  hold_just(hands, samples, reviews) and is_balanced(hands, paths)
}

spec fn are_halves_of(one: [Int], other: [Int], samples: [Int]) -> Bool {
  one.size + other.size == samples.size
    and one.all_distinct(sample => sample)
    and other.all_distinct(sample => sample)
    and every sample: Int {
      Int(one.has(sample)) + Int(other.has(sample)) == Int(samples.has(sample))
    }
}

spec fn divide_no_subfolder(one: [Int], other: [Int], paths: [Text]) -> Bool {
  every folder: Text {
    (are_all_in(one, paths, folder) and are_all_in(other, paths, folder))
      or are_none_in(one, paths, folder)
      or are_none_in(other, paths, folder)
  }
}

spec fn are_joined(joined: [Hand], rising: [Hand], falling: [Hand]) -> Bool {
  joined.size == rising.size == falling.size
    and every at, hand in joined { hand == rising[at] + falling[at] }
}

proof fn lone_sample_is_dealt(hands: [Hand], samples: [Int], paths: [Text], reviews: Int) {
  require samples.size <= 1, 0 <= reviews <= hands.size
  require every hand in hands[..reviews] { hand == samples }
  require every hand in hands[reviews..] { hand.size == 0 }
  claim is_deal_of(hands, samples, paths, reviews)
}

proof fn order_of_hands_is_free(
  before: [Hand],
  after: [Hand],
  samples: [Int],
  paths: [Text],
  reviews: Int,
) {
  require is_permutation(after, before), is_deal_of(before, samples, paths, reviews)
  claim is_deal_of(after, samples, paths, reviews)
}

spec fn has_all_or_none(hand: [Int], half: [Int], paths: [Text], folder: Str) -> Bool {
  (not are_all_in(half, paths, folder) or share(hand, paths, folder) == hand.size)
    and (not are_none_in(half, paths, folder) or share(hand, paths, folder) == 0)
}

proof fn hand_follows_half(hand: [Int], half: [Int], paths: [Text], folder: Str) {
  require every sample in hand { half.has(sample) }
  claim has_all_or_none(hand, half, paths, folder)
}

proof fn joining_keeps_balance(
  joined: [Hand],
  rising: [Hand],
  falling: [Hand],
  one: [Int],
  other: [Int],
  paths: [Text],
  reviews: Int,
) {
  require are_joined(joined, rising, falling), divide_no_subfolder(one, other, paths)
  require is_deal_of(rising, one, paths, reviews), is_deal_of(falling, other, paths, reviews)
  require every late in 0..joined.size {
    every early in 0..late {
      rising[early].size <= rising[late].size and falling[early].size >= falling[late].size
    }
  }

  claim is_balanced(joined, paths)

  prove every at in 0..joined.size {
    every folder: Text {
      has_all_or_none(rising[at], one, paths, folder)
        and has_all_or_none(falling[at], other, paths, folder)
    }
  } by {
    // The prover needs only the first of these, but the reason is the same for both halves.
    hand_follows_half(rising[at], one, paths, folder)
    hand_follows_half(falling[at], other, paths, folder)
  }
}

proof fn joining_keeps_samples(
  joined: [Hand],
  rising: [Hand],
  falling: [Hand],
  samples: [Int],
  one: [Int],
  other: [Int],
  reviews: Int,
) {
  require are_joined(joined, rising, falling), are_halves_of(one, other, samples)
  require hold_just(rising, one, reviews), hold_just(falling, other, reviews)
  claim hold_just(joined, samples, reviews)

  prove every at in 0..joined.size {
    joined[at].all_distinct(sample => sample) and every sample in joined[at] { samples.has(sample) }
  }

  prove every sample in samples { joined.count(hand => hand.has(sample)) == reviews } by {
    // A sample is in just one half, and so is held as often as it was there.
    if one.has(sample) {
      held_alike(joined, rising, sample)
    } else {
      held_alike(joined, falling, sample)
    }
  }
}

proof fn held_alike(hands: [Hand], parts: [Hand], sample: Int) {
  require hands.size == parts.size
  require every at in 0..hands.size { hands[at].has(sample) == parts[at].has(sample) }
  claim hands.count(hand => hand.has(sample)) == parts.count(hand => hand.has(sample))
}
