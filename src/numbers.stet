// Batch numbers, and sets of them that are kept as ranges.
import json { Json }
import server/store

// JavaScript clients read numbers of this size exactly.
pub type Number = Int where 1 <= it <= 1_000_000_000_000_000

// The numbers from `first` to `last`, both included.
pub data Range is Json { first: Number, last: Number } where first <= last

pub spec fn covers(ranges: [Range], number: Int) -> Bool {
  any range in ranges { range.first <= number <= range.last }
}

// The ranges rise, and no two of them overlap or touch.
pub spec fn are_apart(ranges: [Range]) -> Bool {
  every i in 0..ranges.size {
    every j in i + 1..ranges.size { ranges[i].last + 1 < ranges[j].first }
  }
}

// Adds a number, and joins any ranges that then touch.
pub fn add_number(edit ranges: List<Range>, number: Number) {
  proved require are_apart(ranges)
  claim are_apart(ranges)
  claim every other: Int {
    covers(ranges, other) == (other == number or covers(old ranges, other))
  }

  at = ranges.partition_point(range => range.last < number)
  if at < ranges.size and ranges[at].first <= number { return }

  joins_previous = at > 0 and ranges[at - 1].last + 1 == number
  joins_next = at < ranges.size and ranges[at].first - 1 == number
  if joins_previous and joins_next {
    ranges[at - 1].last = ranges[at].last
    _ = ranges.remove(at)
  } else if joins_previous {
    ranges[at - 1].last = number
  } else if joins_next {
    ranges[at].first = number
  } else {
    ranges.insert(at, Range { first: number, last: number })
  }
}

pub type NumberSet { ranges: List<Range> }
  // Only neighbors are compared, since this is tested whenever a saved set is read.
  claim every i in 1..@ranges.size { @ranges[i - 1].last + 1 < @ranges[i].first }

// Before saved/0008, a set was saved as a Ledger.
pub NumberSet is store.Row {
  ranges as "received"
  removed = ["first", "highest"]
}

pub fn NumberSet.new() -> NumberSet {
  claim result.is_empty()

  NumberSet { ranges: [] }
}

pub spec fn NumberSet.is_empty(self) -> Bool { @ranges.is_empty() }

pub spec fn NumberSet.has(self, number: Int) -> Bool { covers(@ranges, number) }

pub fn NumberSet.add(edit self, number: Number) {
  claim every other: Int { @has(other) == (other == number or (old self).has(other)) }

  add_number(edit @ranges, number)
}

// Returns its lowest number from this one on.
pub fn NumberSet.first_from(self, start: Int) -> Int? {
  claim if result is some(lowest) { lowest >= start and @has(lowest) }
  claim every number: Int {
    if number >= start and @has(number) { result is some(lowest) and lowest <= number }
  }

  range = try @ranges.get(@ranges.partition_point(each => each.last < start))
  max(start, range.first)
}
