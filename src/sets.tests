type Few = Int where 1 <= it <= 5

fn paths(count: Size) -> List<Text> {
  List.filled_by(count, sample => "f{sample % 3}/{sample}.jpg")
}

test "a set has just the requested repeats, apart, and every copy has its own code" (
  spare: Few,
  reviewers: Few,
  wanted: Few,
  repeats: Few,
) {
  reviews = min(wanted, reviewers)
  count = reviewers * (repeats + 1) + spare - 1
  sets = plan(paths(count), reviewers, reviews, repeats)
  for sample in 0..count {
    expect sets.count(set => set.any(shown => shown.sample == sample)) == reviews
  }

  for set in sets {
    times = List.filled_by(count, sample => set.count(shown => shown.sample == sample))
    expect times.count(n => n == 2) == repeats and times.all(n => n <= 2)
    expect set.map(shown => shown.code).is_sorted()
    for at in 1..set.size { expect set[at - 1].sample != set[at].sample }
  }

  codes = sets.flat_map(set => set.map(shown => shown.code))
  expect Set.of(codes).size == codes.size
}

test "a lone sample can be repeated" {
  expect plan(paths(1), 1, 1, 1)[0].map(shown => shown.sample) == [0, 0]
}

test "there can't be more repeats than samples" {
  expect plan(paths(5), 2, 1, 3) fails TooFewToRepeat { samples: 2 }
}

test "a code that's taken is drawn again" {
  for _ in 0..code_size { Random.below.answer_next(0) }
  var used = Set<Text>()
  used.add("BBBBBBBB")
  codes = draw_codes(1, edit used)
  expect codes.size == 1 and codes[0] != "BBBBBBBB"
}

test "a code is eight consonants, and any of them can be in any place" {
  var used = Set<Text>()
  codes = draw_codes(1000, edit used)
  expect codes.all(code => code.size == 8)
  for at in 0..8 {
    expect Set.of(codes.map(code => code[at])) == Set.of("BCDFGHJKLMNPQRSTVWXZ".bytes)
  }
}

test "each sample is as likely as any other to come first, and to be repeated" {
  var first = List.filled(4, 0), shown = List.filled(4, 0)
  for _ in 0..2000 {
    samples = showing_order([0, 1, 2, 3], 1)
    first[samples[0]] += 1
    for sample in samples { shown[sample] += 1 }
  }

  expect first.all(times => 400 < times < 600)
  expect shown.all(times => 2400 < times < 2600)
}
