// Facts about counting that the proofs of the deal need. There's no code here.

pub spec fn are_different_below(numbers: [Int], limit: Int) -> Bool {
  numbers.all_distinct(number => number) and every number in numbers { 0 <= number < limit }
}

// Counting some of a list's numbers is the same as counting up to the limit, and looking for each.
pub proof fn count_by_range(numbers: [Int], limit: Int, counts: fn(Int) -> Bool) {
  require are_different_below(numbers, limit)
  claim numbers.count(counts) == range_list(0, limit).count(n => numbers.has(n) and counts(n))

  if numbers.last() is some(last) {
    others = numbers[..numbers.size - 1]
    count_by_range(others, limit, counts)
    count_differs_at(
      range_list(0, limit),
      last,
      n => numbers.has(n) and counts(n),
      n => others.has(n) and counts(n),
    )
  }
}

pub proof fn each_is_there_once(numbers: [Int], number: Int) {
  require numbers.all_distinct(each => each)
  claim numbers.count_of(number) == Int(numbers.has(number))
}
