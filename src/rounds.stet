// Lets callers who want the visit list at the same time share the work of making it. It's made in
// rounds, one at a time. A caller only gets the list of a round that began after they asked, so it
// has every report and receipt that was acknowledged by then.
import error
import semaphore
import tasks

pub type Latest { begun: Int = 0, finished: Int = 0, reply: Frozen<Text> }

pub fn Latest.new() -> Latest { Latest { reply: Frozen.of("") } }

fn Latest.next_round(self) -> Int { @begun + 1 }

fn Latest.begin(edit self) { @begun += 1 }

fn Latest.finish(edit self, take reply: Frozen<Text>) { (@finished, @reply) = (@begun, reply) }

fn Latest.reply_since(self, round: Int) -> Frozen<Text>? {
  if @finished >= round { @reply } else { none }
}

pub locked port Rounds = Latest { next_round, begin, finish, reply_since }

// Its one permit is held for the length of a round.
pub locked port Turns = semaphore.Semaphore

// If `make` fails or is canceled, the next caller in line begins another round.
pub fn share(make: fn() -> Frozen<Text> fails error.Error) -> Frozen<Text> {
  wanted = Rounds.next_round()
  semaphore.with_permit(Turns, () => {
    if Rounds.reply_since(wanted) is some(reply) { return reply }

    Rounds.begin()
    reply = make()
    Rounds.finish(reply)
    reply
  }) catch tasks.CancelReason(_) {
    fail error.new(503, code: "unavailable")
  }
}
