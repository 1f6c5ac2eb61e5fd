// Why the root of the tree says whether everything fits. A level of the tree is named by its width,
// which is also the index of its first span.
part of timetable

spec fn are_rising(limits: [Int]) -> Bool {
  every j in 0..limits.size {
    every i in 0..j { limits[i] < limits[j] }
  }
}

spec fn is_power_of_two(n: Int) -> Bool {
  n == 1 or (n > 1 and n % 2 == 0 and is_power_of_two(n / 2))
}

// There's a leaf for each of this many limits, and the spare ones are empty.
spec fn has_leaves_for(spans: [Span], count: Int) -> Bool {
  leaves = spans.size / 2
  spans.size == 2 * leaves
    and leaves >= 1
    and is_power_of_two(leaves)
    and count <= leaves
    and every node in leaves..spans.size {
      spans[node].lowest == spans[node].total and (node < leaves + count or spans[node].total == 0)
    }
}

spec fn is_joined_at(spans: [Span], node: Int) -> Bool {
  1 <= node
    and 2 * node + 1 < spans.size
    and spans[node].total == spans[2 * node].total + spans[2 * node + 1].total
    and spans[node].lowest
      == min(spans[2 * node].lowest, spans[2 * node].total + spans[2 * node + 1].lowest)
}

// The running total after a level's first `count` spans.
spec fn total_before(spans: [Span], width: Int, count: Int) -> Int {
  if count <= 0 or width < 0 or width + count > spans.size { return 0 }
  total_before(spans, width, count - 1) + spans[width + count - 1].total
}

// Whether the running total stays at or above 0 within this span of a level.
spec fn has_room_in(spans: [Span], width: Int, i: Int) -> Bool {
  0 <= width + i < spans.size and total_before(spans, width, i) + spans[width + i].lowest >= 0
}

spec fn level_has_room(spans: [Span], width: Int) -> Bool {
  every i in 0..width { has_room_in(spans, width, i) }
}

proof fn levels_have_same_totals(spans: [Span], width: Int, count: Int) {
  require 0 <= count <= width, 4 * width <= spans.size
  require every node in 1..spans.size / 2 { is_joined_at(spans, node) }
  claim total_before(spans, 2 * width, 2 * count) == total_before(spans, width, count)

  if count > 0 { levels_have_same_totals(spans, width, count - 1) }
}

proof fn span_agrees_with_halves(spans: [Span], width: Int, i: Int) {
  require 0 <= i < width, 4 * width <= spans.size
  require every node in 1..spans.size / 2 { is_joined_at(spans, node) }
  claim has_room_in(spans, width, i)
    == (has_room_in(spans, 2 * width, 2 * i) and has_room_in(spans, 2 * width, 2 * i + 1))

  levels_have_same_totals(spans, width, i)
}

proof fn level_agrees_with_root(spans: [Span], width: Int) {
  require is_power_of_two(width), 2 * width <= spans.size
  require every node in 1..spans.size / 2 { is_joined_at(spans, node) }
  claim level_has_room(spans, width) == (spans[1].lowest >= 0)

  if width > 1 {
    half = width / 2
    level_agrees_with_root(spans, half)
    prove every i in 0..half {
      if level_has_room(spans, width) { has_room_in(spans, half, i) }
    } by {
      span_agrees_with_halves(spans, half, i)
    }
  }
}

spec fn count_up_to(limits: [Int], sent: Int) -> Int {
  claim 0 <= result <= limits.size

  limits.find_where(limit => limit > sent) else limits.size
}

proof fn leaves_have_room(timetable: Timetable) {
  claim if every sent: Int {
    if sent >= 0 { timetable.reserved_by(sent) <= sent }
  } {
    level_has_room(timetable.spans, timetable.spans.size / 2)
  }

  leaves = timetable.spans.size / 2
  if every sent: Int {
    if sent >= 0 { timetable.reserved_by(sent) <= sent }
  } {
    prove every i in 0..leaves { has_room_in(timetable.spans, leaves, i) } by {
      total_is_room(timetable, i + 1)
    }
  }
}

proof fn total_is_room(timetable: Timetable, count: Int) {
  require 0 <= count <= timetable.spans.size / 2
  require every sent: Int {
    if sent >= 0 { timetable.reserved_by(sent) <= sent }
  }

  claim total_before(timetable.spans, timetable.spans.size / 2, count) >= 0

  if count > timetable.limits.size {
    total_is_room(timetable, count - 1)
  } else if count > 0 {
    limit = timetable.limits[count - 1]
    prove count_up_to(timetable.limits, limit) == count
  }
}

spec fn gap_before(limits: [Int], i: Int) -> Int {
  (limits.get(i) else 0) - (limits.get(i - 1) else 0)
}
