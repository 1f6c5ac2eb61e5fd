// Compares the times of overwriting with a real ring, and not with the rules in NOTES.md. It has
// 100,000 empty bytes at 09:00, followed by the batches, and is written over at 10 bytes a second.
// Nothing that's sent changes that.
import random
import server/scenarios { wait }
import /src/main { with_server }
import ./helpers {
  at, confirm, deliver, overwriting, register, report, sending_order, Message, SentBatch,
  SentReport,
}

with scenarios

// Returns the batches of a ring, and where each starts, followed by where the next one would.
fn draw_ring(edit rng: random.Rng) -> (List<SentBatch>, List<Int>) {
  batches = List.filled_by(8, i => {
    SentBatch { number: i + 1, bytes: 1 + rng.below(5_000), created_at: at(-5) }
  })

  (batches, List.filled_by(9, i => 100_000 + batches[..i].sum(batch => batch.bytes)))
}

fn check_against_ring(id: Str, starts: [Int]) {
  for (number, time) in overwriting(id) { expect time == starts[number - 1] / 10 }
}

test "a batch is overwritten when the ring reaches it, whichever are confirmed" (seed: u32) {
  set_time_limit(5m)
  with_server(() => {
    register("leeds")
    var rng = random.new(seed), owed = List.filled_by(8, i => i + 1), is_listed = false
    (batches, starts) = draw_ring(edit rng)
    for minutes in 0..7 {
      expect confirm("leeds", [owed.remove(rng.below(owed.size))]).status() == 200
      if rng.below(2) == 0 {
        sent = SentReport {
          taken_at: at(minutes),
          last_number: 8,
          free_bytes: starts[owed[0] - 1] - 600 * minutes,
          batches: if is_listed and rng.below(2) == 0 { [] } else { batches },
        }

        for _ in 0..1 + rng.below(2) { expect report("leeds", sent).status() == 200 }
        is_listed = true
      }

      wait(1m)
      if not is_listed { continue }

      expect sending_order("leeds").sorted() == owed
      check_against_ring("leeds", starts)
    }
  })
}

// What a store and headquarters send, in the order that it happens. The store hears of each receipt
// late, or never.
fn draw_messages(batches: [SentBatch], starts: [Int], edit rng: random.Rng) -> List<Message> {
  var messages = List<Message>(), confirmed = List<Int>(), seen = Set<Int>(), last_number = 0
  for minutes in -5..=0 {
    listed_through = if rng.below(4) == 0 { 0 } else { last_number }
    last_number = if minutes == 0 { 8 } else { min(last_number + rng.below(5), 8) }
    for number in 1..=last_number {
      if rng.below(4) == 0 {
        confirmed.push(number)
        messages.push(:receipt(number))
      }
    }

    seen.extend(confirmed.filter(_ => rng.below(2) == 0))
    var oldest_unconfirmed = 1
    while seen.has(oldest_unconfirmed) { oldest_unconfirmed += 1 }

    // A report may come in two parts, and may list batches again.
    middle = listed_through + rng.below(last_number - listed_through + 1)
    for part in [batches[listed_through..middle], batches[middle..last_number]] {
      messages.push(:report(SentReport {
        taken_at: at(minutes),
        last_number,
        oldest_unconfirmed,
        free_bytes: starts[oldest_unconfirmed - 1] - 600 * minutes,
        batches: copy part,
      }))
    }
  }

  messages
}

test "if a store says what it has seen confirmed, the ring is followed in any order" (seed: u32) {
  set_time_limit(5m)
  with_server(() => {
    var rng = random.new(seed)
    (batches, starts) = draw_ring(edit rng)
    for index in 0..10 {
      var messages = draw_messages(batches, starts, edit rng)
      for _ in 0..rng.below(4) { messages.push(messages[rng.below(messages.size)]) }
      rng.shuffle(edit messages)

      id = "store-{index}"
      register(id)
      deliver(id, messages)
      check_against_ring(id, starts)
    }
  })
}

// No receipt crosses the latest report, but only a delayed one says which batches have left the
// disk. Older ones that arrive late too may be wrong about that.
test "delayed reports leave each batch's room counted once, as the ring has it" (seed: u32) {
  set_time_limit(5m)
  with_server(() => {
    var rng = random.new(seed)
    (batches, starts) = draw_ring(edit rng)
    for index in 0..20 {
      (id, oldest_on_disk) = ("store-{index}", 1 + rng.below(8))
      var numbers = List.filled_by(8, i => i + 1)
      rng.shuffle(edit numbers)
      (seen, unseen) = (numbers.first_items(rng.below(6)), numbers.last_items(rng.below(4)))

      var free_until = oldest_on_disk
      while seen.has(free_until) { free_until += 1 }

      latest = SentReport {
        last_number: 8,
        oldest_unconfirmed: if rng.below(4) == 0 { free_until } else { none },
        free_bytes: starts[free_until - 1],
      }

      register(id)
      deliver(id, [:report(SentReport { taken_at: at(-5), last_number: 8, batches })])
      deliver(id, seen.map(number => Message.receipt(number)) + [Message.report(latest)])

      // Receipts may be repeated, and so may the latest report.
      var late = (unseen + seen.first_items(rng.below(3))).map(number => Message.receipt(number))
      if rng.below(2) == 0 { late.push(:report(latest)) }
      for age in 1..=1 + rng.below(3) {
        late.push(:report(SentReport {
          taken_at: at(-age),
          last_number: 8,
          oldest_on_disk: if age == 1 { oldest_on_disk } else { 1 + rng.below(9) },
          batches: if rng.below(4) == 0 { batches } else { [] },
        }))
      }

      rng.shuffle(edit late)
      deliver(id, late)
      check_against_ring(id, starts)
    }
  })
}
