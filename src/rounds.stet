// Lets callers who want a visit list at the same time share the work of making it, and its memory.
// They're made in rounds, one at a time, each of the lists that callers are waiting for. A caller
// only gets a list from a round that began after they asked, so it has all that was acknowledged.
import error
import semaphore
import tasks
import server/http
import ./packed { Packed }

// A list that a lone caller gets in 30 seconds may take longer in a crowd, as when both are wanted.
// This leaves as much to spare as it can, within the minute of CPU time that a request may use.
const round_limit = 55s

pub type Which = full | unattended

// They're frozen apart, so that a slow reader of one doesn't keep the other in memory.
pub type Lists = Map<Which, Frozen<Packed>>

// A caller has one from when they ask until they've been sent the list, however that ends.
pub unique type Ticket { id: Int, which: Which, wanted_round: Int } cleanup Rounds.leave(id)

data Unread { round: Int, which: Which, bytes: Int }

pub type RoundState {
  max_unread_bytes: Int,
  begun: Int = 0,                    // the number of the latest round to begin
  finished: Int = 0,                 // and of the latest to finish
  lists: Lists = Map(),              // what that one made
  tickets: Int = 0,                  // how many have been given out
  waiting: Map<Int, Which> = Map(),  // by ticket
  unread: Map<Int, Unread> = Map(),  // by ticket
}

pub fn RoundState.new(max_unread_bytes: Int) -> RoundState { RoundState { max_unread_bytes } }

fn RoundState.join(edit self, which: Which) -> Ticket {
  @tickets += 1
  @waiting[@tickets] = which
  Ticket { id: @tickets, which, wanted_round: @begun + 1 }
}

fn RoundState.leave(edit self, id: Int) {
  _ = @waiting.swap_remove(id)
  _ = @unread.swap_remove(id)
}

// Returns the lists to make, or none if those that are still being read leave no room for more.
fn RoundState.begin(edit self) -> List<Which>? {
  sizes = Map.of(@unread.values(), list => ((list.round, list.which), list.bytes))
  if sizes.values().sum() > @max_unread_bytes { return none }

  @begun += 1
  Set.of(@waiting.values()).keys()
}

fn RoundState.has_tried(self, ticket: Ticket) -> Bool { @begun >= ticket.wanted_round }

fn RoundState.finish(edit self, take lists: Lists) { (@finished, @lists) = (@begun, lists) }

fn RoundState.hand_out(edit self, ticket: Ticket) -> Frozen<Packed>? {
  if @finished < ticket.wanted_round { return none }

  reply = try @lists.get(ticket.which)
  _ = @waiting.swap_remove(ticket.id)
  @unread[ticket.id] = Unread { round: @finished, which: ticket.which, bytes: reply.packed_bytes() }
  reply
}

pub locked port Rounds = RoundState { join, leave, begin, has_tried, finish, hand_out }

// Its one permit is held for the length of a round.
pub locked port Turns = semaphore.Semaphore

// Only a round has a time limit. A caller waits for as long as others' rounds and unread lists are
// in the way, and `send` takes as long as its reader does.
pub fn share(which: Which, make: fn([Which]) -> Lists fails error.Error, send: fn(Packed)) {
  ticket = Rounds.join(which)
  send(reply_for(ticket, make))
}

// If `make` fails, the next caller in line begins another round. Those who have already waited as
// long as one may take give up, so that a crowd doesn't try one after another.
fn reply_for(ticket: Ticket, make: fn([Which]) -> Lists fails error.Error) -> Frozen<Packed> {
  asked_at = Clock.monotonic()
  semaphore.with_permit(Turns, () => {
    loop {
      if Rounds.hand_out(ticket) is some(reply) { return reply }
      if Rounds.has_tried(ticket) and Clock.monotonic() - asked_at >= round_limit {
        fail error.new(504)
      }

      if Rounds.begin() is some(wanted) {
        Rounds.finish(run_round(wanted, make))
      } else if tasks.sleep(50ms) is not :woke {
        fail error.new(503, code: "unavailable")
      }
    }
  }) catch tasks.CancelReason(_) {
    fail error.new(503, code: "unavailable")
  }
}

// Others are waiting for the round, so it goes on even if the caller who began it hangs up.
fn run_round(wanted: [Which], make: fn([Which]) -> Lists fails error.Error) -> Lists {
  tasks.uncanceled(round_limit, () => {
    tasks.cancel_when(() => make(wanted), wait_for_shutdown) catch e {
      if tasks.cancel_reason() == :timed_out { fail error.new(504) }
      fail e
    }
  })
}

// A shutdown gives other requests about as long, and would otherwise wait for the whole round.
fn wait_for_shutdown() {
  while not http.is_draining() {
    if tasks.sleep(250ms) is not :woke { return }
  }

  _ = tasks.sleep(8s)
}
