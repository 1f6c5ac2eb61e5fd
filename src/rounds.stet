// Lets callers who want the visit list at the same time share the work of making it. It's made in
// rounds, one at a time. A caller only gets the list of a round that began after they asked, so it
// has every report and receipt that was acknowledged by then.
import error
import semaphore
import tasks
import ./packed { Packed }

pub type Latest { begun: Int = 0, finished: Int = 0, reply: Frozen<Packed> }

pub fn Latest.new() -> Latest { Latest { reply: Frozen.of(Packed("")) } }

fn Latest.next_round(self) -> Int { @begun + 1 }

fn Latest.begin(edit self) { @begun += 1 }

fn Latest.finish(edit self, take reply: Frozen<Packed>) { (@finished, @reply) = (@begun, reply) }

fn Latest.reply_since(self, round: Int) -> Frozen<Packed>? {
  if @finished >= round { @reply } else { none }
}

pub locked port Rounds = Latest { next_round, begin, finish, reply_since }

// Its one permit is held for the length of a round.
pub locked port Turns = semaphore.Semaphore

const time_limit = 30s

pub fn share(make: fn() -> Frozen<Packed> fails error.Error) -> Frozen<Packed> {
  tasks.limit_waits(time_limit, () => {
    join_round(make) catch e {
      if tasks.cancel_reason() == :timed_out {
        fail error.new(504, "the request took too long", code: "unavailable")
      }

      fail e
    }
  })
}

// If `make` fails or is canceled, the next caller in line begins another round.
fn join_round(make: fn() -> Frozen<Packed> fails error.Error) -> Frozen<Packed> {
  wanted = Rounds.next_round()
  semaphore.with_permit(Turns, () => {
    if Rounds.reply_since(wanted) is some(reply) { return reply }

    Rounds.begin()
    reply = make()
    Rounds.finish(reply)
    reply
  }) catch tasks.CancelReason(_) {
    fail error.new(503, code: "unavailable")
  }
}
