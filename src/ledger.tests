fn pairs(ranges: [Range]) -> List<(Int, Int)> {
  ranges.map(range => (Int(range.first), Int(range.last)))
}

test "later batches don't pay for an earlier one" {
  var ledger = Ledger(1)
  for number in [1, 2, 4, 5, 9] { ledger.confirm(number) }
  ledger.learn_of(10)
  expect pairs(ledger.received) == [(1, 2), (4, 5), (9, 9)]
  expect pairs(ledger.missing()) == [(3, 3), (6, 8), (10, 10)]

  ledger.confirm(3)
  expect pairs(ledger.received) == [(1, 5), (9, 9)] and ledger.owed_count() == 4
}

test "the highest possible number leaves one long gap" {
  var ledger = Ledger(1)
  ledger.confirm(1_000_000_000_000_000)
  expect pairs(ledger.missing()) == [(1, 999_999_999_999_999)]
}

type Small = Int where 3 <= it <= 14
type Step = learn(Small) | confirm(Small)

fn numbers_in(ranges: [Range]) -> List<Int> {
  var numbers = List<Int>()
  for range in ranges {
    for number in range.first..=range.last { numbers.push(number) }
  }

  numbers
}

test "a ledger agrees with a plain set of numbers" (steps: List<Step>) {
  var ledger = Ledger(3), confirmed = Set<Int>(), known = List<Int>()
  for step in steps {
    number = match step {
      :learn(number) => {
        ledger.learn_of(number)
        number
      }
      :confirm(number) => {
        ledger.confirm(number)
        confirmed.add(number)
        number
      }
    }

    for earlier in 3..=number { known.push_unique(earlier) }
    expect numbers_in(ledger.received) == known.filter(each => confirmed.has(each))
    expect numbers_in(ledger.missing()) == known.filter(each => not confirmed.has(each))
    expect ledger.owed_count() == known.size - confirmed.size
    for probe in 0..16 { expect ledger.is_received(probe) == confirmed.has(probe) }
  }
}
