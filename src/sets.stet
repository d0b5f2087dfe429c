// Turns each reviewer's hand into a set of copies: adds the repeats, fixes the order, and draws a
// code for each copy.
import ./dealing { Hand, shuffle }

// Consonants spell no words, look like no number or date to a spreadsheet, and sort in the same way
// in every file manager.
const code_letters = "BCDFGHJKLMNPQRSTVWXZ"
const code_size = 8

pub data CodedCopy { code: Text, sample: Int }

// One reviewer's copies, in the order of their codes.
pub type ReviewSet = List<CodedCopy>

// A reviewer has only this many samples, which is fewer than the repeats that were asked for.
pub data TooFewToRepeat { samples: Int }

spec fn shows(set: [CodedCopy], sample: Int) -> Bool {
  any shown in set { shown.sample == sample }
}

spec fn has_rising_codes(set: [CodedCopy]) -> Bool {
  every at, shown in set {
    every earlier in set[..at] { earlier.code < shown.code }
  }
}

spec fn share_no_code(one: [CodedCopy], other: [CodedCopy]) -> Bool {
  every mine in one {
    every theirs in other { mine.code != theirs.code }
  }
}

// Returns a set for each reviewer.
pub fn plan(paths: [Text], reviewers: Size, reviews: Size, repeats: Size) -> List<ReviewSet> {
  require reviews <= reviewers
  claim if succeeds {
    result.size == reviewers
      and every sample in 0..paths.size { result.count(set => shows(set, sample)) == reviews }
  }

  // No code is used twice, even by different reviewers, and a set is in the order of its codes.
  claim if succeeds {
    every reviewer, set in result {
      has_rising_codes(set) and every other in result[..reviewer] { share_no_code(set, other) }
    }
  }

  var sets = List<ReviewSet>(), used = Set<Text>()
  hands = dealing.deal(paths, reviewers, reviews)
  for done, hand in hands {
    invariant every sample: Int {
      sets.count(set => shows(set, sample)) == hands[..done].count(dealt => dealt.has(sample))
    }

    invariant every set in sets {
      every shown in set { used.has(shown.code) }
    }

    if hand.size < repeats { fail TooFewToRepeat { samples: hand.size } }
    samples = showing_order(hand, repeats)
    codes = draw_codes(samples.size, edit used)
    sets.push(List.filled_by(samples.size, at => CodedCopy {
      code: codes[at],
      sample: samples[at],
    }))
  }

  sets
}

// Returns the hand in a random order, with `repeats` of its samples in it twice.
fn showing_order(hand: Hand, repeats: Size) -> List<Int> {
  require repeats <= hand.size
  claim result.size == hand.size + repeats
  claim every sample: Int { result.has(sample) == hand.has(sample) }

  var repeated = copy hand
  shuffle(edit repeated)
  var samples = hand + repeated[..repeats]
  shuffle(edit samples)

  // A picture that came twice in a row would be noticed. At least a third of all orders will do,
  // unless there's no other sample to put in between.
  while hand.size > 1 and has_repeat_in_a_row(samples) { shuffle(edit samples) }
  samples
}

fn has_repeat_in_a_row(samples: [Int]) -> Bool {
  any at in 1..samples.size { samples[at - 1] == samples[at] }
}

// Returns `count` codes that weren't in `used`, sorted. They're drawn without any sight of the
// samples, so they can't say anything about them.
fn draw_codes(count: Size, edit used: Set<Text>) -> List<Text> {
  claim result.size == count
  claim every at, code in result {
    every earlier in result[..at] { earlier < code }
  }

  claim every code in result { used.has(code) and not (old used).has(code) }
  claim every code in old used { used.has(code) }

  var codes = List<Text>()
  while codes.size < count {
    invariant codes.all_distinct(code => code)
    invariant every code in codes { used.has(code) }

    code = random_code()
    if used.has(code) { continue }
    used.add(code)
    codes.push(code)
  }

  codes.sort()
  prove codes.all_distinct(code => code)
  prove every at in 0..codes.size {
    every before in 0..at { codes[before] < codes[at] }
  }

  codes
}

fn random_code() -> Text {
  var code = ""
  for _ in 0..code_size { code.push(code_letters[Random.below(code_letters.size)]) }
  code
}
