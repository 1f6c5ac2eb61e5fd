// Which of a store's batch numbers are known, and which of those headquarters has received.
import server/store
import ./numbers { add_number, are_apart, covers, Number, Range }

// A store numbers its batches without holes, so every number from `first` to `highest` is known to
// exist. While none is known, `highest` is just below `first`.
pub type Ledger {
  pub readonly first: Number,
  pub readonly highest: Int,
  pub readonly received: List<Range>,
}
  claim @first - 1 <= @highest <= 1_000_000_000_000_000
  claim every range in @received { @first <= range.first and range.last <= @highest }
  // Only neighbors are compared, since this is tested whenever a saved ledger is read.
  claim every i in 1..@received.size { @received[i - 1].last + 1 < @received[i].first }

pub Ledger is store.Row

pub fn Ledger.new(first: Number) -> Ledger {
  claim result.first == first and result.highest == first - 1 and result.received.is_empty()

  Ledger { first, highest: first - 1, received: [] }
}

pub spec fn Ledger.owes(self, number: Int) -> Bool {
  @first <= number <= @highest and not covers(@received, number)
}

// How many of the numbers in `start..end` are owed, counted one by one.
pub spec fn Ledger.owed_between(self, start: Int, end: Int) -> Int {
  decreases max(end - start, 0)

  if end <= start { return 0 }
  @owed_between(start, end - 1) + if @owes(end - 1) { 1 } else { 0 }
}

pub spec fn Ledger.owed_from(self, start: Int) -> Int { @owed_between(start, @highest + 1) }

pub spec fn Ledger.owed_in_all(self) -> Int { @owed_from(@first) }

pub fn Ledger.is_received(self, number: Int) -> Bool {
  claim result == covers(@received, number)

  at = @received.partition_point(range => range.last < number)
  at < @received.size and @received[at].first <= number
}

// Returns the lowest owed number from this one on.
pub fn Ledger.first_owed_from(self, start: Int) -> Int? {
  claim if result is some(lowest) { lowest >= start and @owes(lowest) }
  claim every number: Int {
    if number >= start and @owes(number) { result is some(lowest) and lowest <= number }
  }

  var next = max(start, @first)
  at = @received.partition_point(range => range.last < next)
  if at < @received.size and @received[at].first <= next { next = @received[at].last + 1 }
  if next <= @highest { next } else { none }
}

// Records that this batch exists, and so do all those before it.
pub fn Ledger.learn_of(edit self, number: Number) {
  claim @first == old @first and @highest == max(old @highest, number)
  claim @received == old @received

  @highest = max(@highest, number)
}

// Records that headquarters has this batch.
pub fn Ledger.confirm(edit self, number: Number) {
  require number >= @first
  claim @first == old @first and @highest == max(old @highest, number)

  // This batch is received, and every other stays as it was.
  claim every other: Int {
    covers(@received, other) == (other == number or covers(old @received, other))
  }

  @highest = max(@highest, number)
  add_number(edit @received, number)
}

// The batches that the store still owes.
pub fn Ledger.missing(self) -> List<Range> {
  // Each known number is either missing or received, and never both. No other number is either.
  claim every number: Int {
    covers(result, number) == (@first <= number <= @highest and not covers(@received, number))
  }

  claim are_apart(result)

  var gaps = List<Range>(), next: Int = @first
  for at, range in @received {
    invariant next == if at == 0 { @first } else { @received[at - 1].last + 1 }
    invariant every number: Int {
      covers(gaps, number) == (@first <= number < next and not covers(@received, number))
    }

    if next < range.first { gaps.push(Range { first: next, last: range.first - 1 }) }
    next = range.last + 1
  }

  if next <= @highest { gaps.push(Range { first: next, last: @highest }) }
  gaps
}

pub fn Ledger.owed_count(self) -> Int { @owed_count_from(@first) }

pub fn Ledger.owed_count_from(self, start: Number) -> Int {
  claim result == @owed_from(start)

  var count = 0, next: Int = max(start, @first)
  for range in @received {
    invariant count == @owed_between(start, next)

    if range.last < next { continue }

    gap_end = max(next, range.first)
    proof count_run(self, start, next, gap_end, are_owed: true)
    count += gap_end - next
    next = range.last + 1
  }

  end = max(next, @highest + 1)
  proof count_run(self, start, next, end, are_owed: true)
  count + (end - next)
}

proof fn count_run(ledger: Ledger, start: Int, from: Int, end: Int, are_owed: Bool) {
  require start <= from <= end, every number in from..end { ledger.owes(number) == are_owed }
  claim ledger.owed_between(start, end)
    == ledger.owed_between(start, from) + if are_owed { end - from } else { 0 }
  decreases end - from

  if from < end { count_run(ledger, start, from, end - 1, are_owed) }
}

pub fn Ledger.is_empty(self) -> Bool { @highest < @first }

// Returns whether this still has every known number and every receipt of an earlier ledger.
pub fn Ledger.extends(self, earlier: Ledger) -> Bool {
  claim result
    == (earlier.is_empty()
      or (@first == earlier.first and @highest >= earlier.highest and every number: Int {
        if covers(earlier.received, number) { covers(@received, number) }
      }))

  if earlier.is_empty() { return true }

  @first == earlier.first
    and @highest >= earlier.highest
    and earlier.received.all(kept => @has_received_all(kept))
}

fn Ledger.has_received_all(self, wanted: Range) -> Bool {
  claim result == every number in wanted.first..=wanted.last { covers(@received, number) }

  at = @received.partition_point(range => range.last < wanted.last)

  // Received ranges never touch, so if one range doesn't have them all, one of these is missing.
  prove if at < @received.size { not covers(@received, @received[at].first - 1) }

  at < @received.size and @received[at].first <= wanted.first
}
