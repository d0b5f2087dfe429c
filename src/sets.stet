// Turns each reviewer's hand into a set of copies: adds the repeats, fixes the order, and draws a
// code for each copy.
part proofs/plan

import ./counting { are_different_below, count_by_range, each_is_there_once }
import ./dealing { Hand, has_path_in, is_balanced, share, shuffle }

// Consonants spell no words, look like no number or date to a spreadsheet, and sort in the same way
// in every file manager.
const code_letters = "BCDFGHJKLMNPQRSTVWXZ"
const code_size = 8

pub data CodedCopy { code: Text, sample: Int }

// One reviewer's copies, in the order of their codes.
pub type ReviewSet = List<CodedCopy>

// A reviewer has only this many samples, which is fewer than the repeats that were asked for.
pub data TooFewToRepeat { samples: Int }

spec fn shows(set: [CodedCopy], sample: Int) -> Bool {
  any shown in set { shown.sample == sample }
}

// How many different samples the set has from this folder, so that a repeat counts once.
spec fn shown_from(set: [CodedCopy], paths: [Text], folder: Str) -> Int {
  range_list(0, paths.size)
    .count(sample => shows(set, sample) and has_path_in(paths, sample, folder))
}

spec fn times_shown(set: [CodedCopy], sample: Int) -> Int {
  set.count(shown => shown.sample == sample)
}

// Each copy is of one of the `samples`. Just `repeats` of those come twice, and none more often.
spec fn has_just_repeats(set: [CodedCopy], samples: Int, repeats: Int) -> Bool {
  range_list(0, samples).count(sample => times_shown(set, sample) == 2) == repeats
    and every shown in set {
      0 <= shown.sample < samples and times_shown(set, shown.sample) <= 2
    }
}

// With only two copies, there's nothing to put between them.
spec fn keeps_repeats_apart(set: [CodedCopy]) -> Bool {
  set.size <= 2 or every at in 1..set.size { set[at - 1].sample != set[at].sample }
}

spec fn has_rising_codes(set: [CodedCopy]) -> Bool {
  every at, shown in set {
    every earlier in set[..at] { earlier.code < shown.code }
  }
}

spec fn share_no_code(one: [CodedCopy], other: [CodedCopy]) -> Bool {
  every mine in one {
    every theirs in other { mine.code != theirs.code }
  }
}

// Returns a set for each reviewer.
pub fn plan(paths: [Text], reviewers: Size, reviews: Size, repeats: Size) -> List<ReviewSet> {
  require reviews <= reviewers

  // It refuses only if there are too few reviews in all for each reviewer to have that many
  // repeats.
  claim succeeds == (repeats * reviewers <= reviews * paths.size)

  claim if succeeds {
    result.size == reviewers
      and every sample in 0..paths.size { result.count(set => shows(set, sample)) == reviews }
  }

  // No reviewer sees two samples more than another, of any folder or in all.
  claim if succeeds {
    every one in result {
      every other in result {
        every folder: Text {
          shown_from(one, paths, folder) <= shown_from(other, paths, folder) + 1
        }
      }
    }
  }

  claim if succeeds {
    every set in result {
      has_just_repeats(set, paths.size, repeats) and keeps_repeats_apart(set)
    }
  }

  // No code is used twice, even by different reviewers, and a set is in the order of its codes.
  claim if succeeds {
    every reviewer, set in result {
      has_rising_codes(set) and every other in result[..reviewer] { share_no_code(set, other) }
    }
  }

  var sets = List<ReviewSet>(), used = Set<Text>()
  hands = dealing.deal(paths, reviewers, reviews)
  proof when_hands_have_enough(hands, paths, reviews, repeats)
  for done, hand in hands {
    invariant sets.size == done and every at, set in sets {
      every folder: Text {
        shown_from(set, paths, folder) == share(hands[at], paths, folder)
      }
    }

    invariant every sample: Int {
      sets.count(set => shows(set, sample)) == hands[..done].count(dealt => dealt.has(sample))
    }

    invariant every set in sets {
      every shown in set { used.has(shown.code) }
    }

    if hand.size < repeats { fail TooFewToRepeat { samples: hand.size } }
    set = set_of(hand, repeats, edit used)
    proof set_has_its_repeats(set, hand, paths.size, repeats)
    proof set_has_its_shares(set, hand, paths)
    sets.push(set)
  }

  sets
}

fn set_of(hand: Hand, repeats: Size, edit used: Set<Text>) -> ReviewSet {
  require repeats <= hand.size
  proved require hand.all_distinct(sample => sample)
  claim every sample: Int { shows(result, sample) == hand.has(sample) }
  claim every sample: Int { times_shown(result, sample) <= 2 }
  claim hand.count(sample => times_shown(result, sample) == 2) == repeats
  claim keeps_repeats_apart(result) and has_rising_codes(result)
  claim every shown in result { used.has(shown.code) and not (old used).has(shown.code) }
  claim every code in old used { used.has(code) }

  samples = showing_order(hand, repeats)
  codes = draw_codes(samples.size, edit used)
  set = List.filled_by(samples.size, at => CodedCopy { code: codes[at], sample: samples[at] })
  prove every sample: Int { times_shown(set, sample) == samples.count_of(sample) }
  set
}

// Returns the hand in a random order, with `repeats` of its samples in it twice.
fn showing_order(hand: Hand, repeats: Size) -> List<Int> {
  require repeats <= hand.size
  proved require hand.all_distinct(sample => sample)
  claim result.size == hand.size + repeats
  claim every sample: Int { result.has(sample) == hand.has(sample) }
  claim every sample: Int { result.count_of(sample) <= 2 }
  claim hand.count(sample => result.count_of(sample) == 2) == repeats
  claim hand.size <= 1 or every at in 1..result.size { result[at - 1] != result[at] }

  var repeated = copy hand
  shuffle(edit repeated)
  var samples = hand + repeated[..repeats]
  shuffle(edit samples)

  // A picture that came twice in a row would be noticed. At least a third of all orders will do,
  // unless there's no other sample to put in between.
  while hand.size > 1 and has_repeat_in_a_row(samples) {
    invariant is_permutation(samples, hand + repeated[..repeats])

    shuffle(edit samples)
  }

  spec twice = repeated[..repeats]
  prove repeated.all_distinct(sample => sample)
  prove every sample: Int {
    samples.count_of(sample) == Int(hand.has(sample)) + Int(twice.has(sample))
  } by {
    permutation_count_of(samples, hand + twice, sample)
    each_is_there_once(hand, sample)
  }

  prove twice.count(sample => samples.count_of(sample) == 2) == repeats
  prove repeated[repeats..].count(sample => samples.count_of(sample) == 2) == 0
  samples
}

fn has_repeat_in_a_row(samples: [Int]) -> Bool {
  claim result or every at in 1..samples.size { samples[at - 1] != samples[at] }

  any at in 1..samples.size { samples[at - 1] == samples[at] }
}

// Returns `count` codes that weren't in `used`, sorted. They're drawn without any sight of the
// samples, so they can't say anything about them.
fn draw_codes(count: Size, edit used: Set<Text>) -> List<Text> {
  claim result.size == count
  claim every at, code in result {
    every earlier in result[..at] { earlier < code }
  }

  claim every code in result { used.has(code) and not (old used).has(code) }
  claim every code in old used { used.has(code) }

  var codes = List<Text>()
  while codes.size < count {
    invariant codes.all_distinct(code => code)

    code = random_code()
    if used.has(code) { continue }
    used.add(code)
    codes.push(code)
  }

  codes.sorted()
}

pub fn is_code(text: Str) -> Bool {
  text.size == code_size and text.bytes.all(letter => code_letters.has(letter))
}

fn random_code() -> Text {
  var code = ""
  for _ in 0..code_size { code.push(code_letters[Random.below(code_letters.size)]) }
  code
}
