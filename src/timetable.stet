// Keeps track of whether one link can send a set of batches by their limits, as batches are
// reserved and moved. A limit here is the most bytes that may have been sent when a batch is
// complete.
//
// They all fit exactly when no limit is less than the bytes reserved at or before it. A segment
// tree keeps that answer, so that a change takes logarithmic time.

part proofs/timetable

// A run of consecutive limits. It gains the bytes between each limit and the one before, and loses
// the bytes that are reserved there. `lowest` is the least that this running total gets to.
data Span { total: Int, lowest: Int }

fn joined(first: Span, second: Span) -> Span {
  Span { total: first.total + second.total, lowest: min(first.lowest, first.total + second.lowest) }
}

pub type Timetable {
  limits: List<Int>,  // in rising order
  // The root is at 1, n's halves are at 2n and 2n + 1, and the leaves come last.
  spans: List<Span>,
}
  claim are_rising(@limits) and every limit in @limits { limit >= 0 }
  claim has_leaves_for(@spans, @limits.size)
  claim every node in 1..@spans.size / 2 { is_joined_at(@spans, node) }

pub spec fn Timetable.has_limit(self, limit: Int?) -> Bool {
  if limit is some(most) { @limits.has(most) } else { true }
}

// The bytes that are reserved at limits up to `sent`.
pub spec fn Timetable.reserved_by(self, sent: Int) -> Int {
  opaque
  reached = count_up_to(@limits, sent)
  if reached == 0 {
    0
  } else {
    @limits[reached - 1] - total_before(@spans, @spans.size / 2, reached)
  }
}

// What one reservation adds to that.
pub spec fn share(bytes: Int, limit: Int?, sent: Int) -> Int {
  if limit is some(most) and most <= sent { bytes } else { 0 }
}

// Returns an empty timetable, in which bytes can be reserved at these limits.
pub fn Timetable.new(take limits: List<Int>) -> Timetable {
  proved require every limit in limits { limit >= 0 }
  claim every limit in old limits { result.has_limit(limit) }
  claim every sent: Int { result.reserved_by(sent) == 0 }

  limits.sort_by_int(limit => limit)
  limits.dedup()

  var leaves = 1
  while leaves < limits.size {
    // The tree is full, so each level has its spans in the order of their limits.
    invariant is_power_of_two(leaves)

    leaves *= 2
  }

  var spans = List.filled(2 * leaves, Span { total: 0, lowest: 0 }), previous = 0
  for i, limit in limits {
    invariant previous == if i == 0 { 0 } else { limits[i - 1] }

    spans[leaves + i] = Span { total: limit - previous, lowest: limit - previous }
    previous = limit
  }

  for node in reverse 1..leaves {
    invariant every k in 0..limits.size { spans[leaves + k].total == gap_before(limits, k) }
    invariant has_leaves_for(spans, limits.size)
    invariant every done in node..leaves { is_joined_at(spans, done) }

    spans[node] = joined(spans[2 * node], spans[2 * node + 1])
  }

  prove every count in 1..=limits.size { total_before(spans, leaves, count) == limits[count - 1] }

  Timetable { limits, spans }
}

// Whether some order sends everything that's reserved by its limit.
pub fn Timetable.fits(self) -> Bool {
  claim result == every sent: Int {
    if sent >= 0 { @reserved_by(sent) <= sent }
  }

  proof level_agrees_with_root(@spans, @spans.size / 2)
  proof leaves_have_room(self)
  @spans[1].lowest >= 0
}

// Moves a reservation from one limit to another. Bytes with no limit aren't reserved, as they can
// go last.
pub fn Timetable.move(edit self, bytes: Int, from: Int?, to: Int?) {
  proved require @has_limit(from) and @has_limit(to)
  claim @limits == old @limits
  claim every sent: Int {
    @reserved_by(sent)
      == (old self).reserved_by(sent) - share(bytes, from, sent) + share(bytes, to, sent)
  }

  if from == to { return }
  if from is some(limit) { @add_room(bytes, limit) }
  if to is some(limit) { @add_room(-bytes, limit) }
}

fn Timetable.add_room(edit self, bytes: Int, limit: Int) {
  proved require @has_limit(limit)
  claim @limits == old @limits
  claim every sent: Int {
    @reserved_by(sent) == (old self).reserved_by(sent) - share(bytes, limit, sent)
  }

  at = @limits.partition_point(each => each < limit)
  prove @limits.get(at) == limit  // So the panic below can't be reached.
  if @limits.get(at) != limit { panic("the timetable was made with this limit") }

  var node = @spans.size / 2 + at
  room = @spans[node].total + bytes
  @spans[node] = Span { total: room, lowest: room }
  spec leaves = @spans.size / 2
  while node > 1 {
    invariant every other in 1..leaves { other == node / 2 or is_joined_at(@spans, other) }

    node /= 2
    @spans[node] = joined(@spans[2 * node], @spans[2 * node + 1])
  }

  prove every count in 0..=leaves {
    total_before(@spans, leaves, count)
      == total_before(old @spans, leaves, count) + if at < count { bytes } else { 0 }
  }
}
