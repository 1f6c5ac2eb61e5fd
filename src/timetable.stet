// Keeps track of whether one link can send a set of batches by their limits, as batches are booked
// and moved. A limit here is the most bytes that may have been sent when a batch is complete.
//
// They all fit exactly when no limit is less than the bytes booked at or before it. A segment tree
// keeps that answer, so that a change takes logarithmic time.

// A run of consecutive limits. It gains the bytes between each limit and the one before, and loses
// the bytes that are booked there. `lowest` is the least that this running total gets to.
data Span { total: Int, lowest: Int }

fn joined(first: Span, second: Span) -> Span {
  Span { total: first.total + second.total, lowest: min(first.lowest, first.total + second.lowest) }
}

pub type Timetable {
  limits: List<Int>,  // in rising order
  // The root is at 1, n's halves are at 2n and 2n + 1, and the leaves come last.
  spans: List<Span>,
}

// Returns an empty timetable, in which bytes can be booked at these limits.
pub fn Timetable.new(take limits: List<Int>) -> Timetable {
  limits.sort_by_int(limit => limit)
  limits.dedup()

  var leaves = 1
  while leaves < limits.size { leaves *= 2 }

  var spans = List.filled(2 * leaves, Span { total: 0, lowest: 0 }), previous = 0
  for i, limit in limits {
    spans[leaves + i] = Span { total: limit - previous, lowest: limit - previous }
    previous = limit
  }

  for node in reverse 1..leaves { spans[node] = joined(spans[2 * node], spans[2 * node + 1]) }
  Timetable { limits, spans }
}

// Whether some order sends everything that's booked by its limit.
pub fn Timetable.fits(self) -> Bool { @spans[1].lowest >= 0 }

// Moves a booking from one limit to another. Bytes with no limit aren't booked, as they can go
// last.
pub fn Timetable.move(edit self, bytes: Int, from: Int?, to: Int?) {
  if from == to { return }
  if from is some(limit) { @add_room(bytes, limit) }
  if to is some(limit) { @add_room(-bytes, limit) }
}

fn Timetable.add_room(edit self, bytes: Int, limit: Int) {
  at = @limits.partition_point(each => each < limit)
  if @limits.get(at) != limit { panic("the timetable was made with this limit") }

  var node = @spans.size / 2 + at
  room = @spans[node].total + bytes
  @spans[node] = Span { total: room, lowest: room }
  while node > 1 {
    node /= 2
    @spans[node] = joined(@spans[2 * node], @spans[2 * node + 1])
  }
}
