// Carries what's known of the hands over to the finished sets.
part of sets

proof fn set_has_its_repeats(set: [CodedCopy], hand: [Int], samples: Int, repeats: Int) {
  require are_different_below(hand, samples)
  require every sample: Int { shows(set, sample) == hand.has(sample) }
  require every sample: Int { times_shown(set, sample) <= 2 }
  require hand.count(sample => times_shown(set, sample) == 2) == repeats
  claim has_just_repeats(set, samples, repeats)

  prove every shown in set { 0 <= shown.sample < samples } by { prove shows(set, shown.sample) }

  count_by_range(hand, samples, sample => times_shown(set, sample) == 2)
  count_same(
    range_list(0, samples),
    sample => hand.has(sample) and times_shown(set, sample) == 2,
    sample => times_shown(set, sample) == 2,
  )
}

proof fn set_has_its_shares(set: [CodedCopy], hand: [Int], paths: [Text]) {
  require are_different_below(hand, paths.size)
  require every sample: Int { shows(set, sample) == hand.has(sample) }
  claim every folder: Text { shown_from(set, paths, folder) == share(hand, paths, folder) } by {
    count_by_range(hand, paths.size, sample => has_path_in(paths, sample, folder))
  }
}

// The hands' sizes are within one of each other, so the smallest is their average, rounded down.
proof fn when_hands_have_enough(hands: [Hand], paths: [Text], reviews: Int, repeats: Int) {
  require is_balanced(hands, paths), every hand in hands { are_different_below(hand, paths.size) }
  require hands.sum(hand => hand.size) == reviews * paths.size
  claim hands.all(hand => hand.size >= repeats) == (repeats * hands.size <= reviews * paths.size)

  prove every hand in hands { share(hand, paths, "") == hand.size }
}
