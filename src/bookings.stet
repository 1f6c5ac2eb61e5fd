// The routes by which staff book technicians.
import error
import format
import json { Json }
import server/http { Request, Response, Staff }
import server/verbs { Verbs }
import ./access
import ./paging { PageQuery, PageSize }
import ./state { database, Booking, Ending, Note, Outcome, Slot, State, StoreId, Technician }
import ./visits

pub fn add_routes(edit router: http.Router<Text>) {
  router.write("POST /stores/:id/bookings", book)
  router.read("GET /stores/:id/bookings", list_history)
  router.write("PUT /bookings/:id", move)
  router.write("POST /bookings/:id/end", end)

  // Handing over 100,000 bookings takes about a second, which is all that a change gets by default.
  router.with(http.Options { cpu: 10s }, group => group.write("POST /handovers", hand_over))

  // A page projects up to a thousand stores, so it gets as long as the visit list does.
  router.with(http.Options { cpu: 60s }, group => group.read("GET /bookings", list_open))
}

pub data BookingView {
  id: Text,
  store: Text,
  slot: format.Flat<Slot>,
  booked_by: Text,
  outcome: Outcome?,
  note: Text?,
  ended_at: Moment?,
}

BookingView is Json { writes_null = true }

pub fn view(id: Str, booking: Booking) -> BookingView {
  BookingView {
    id,
    store: booking.store,
    slot: format.Flat(booking.slot),
    booked_by: booking.booked_by,
    outcome: booking.ending?.outcome,
    note: booking.ending?.note,
    ended_at: booking.ending?.ended_at,
  }
}

const max_notice = 30 * 24h
const max_stay = 24h

// Drops the fractions of a second, and refuses times that can't be booked.
fn checked(given: Slot, now: Moment) -> Slot {
  spec arrival = given.arrives_at.seconds()
  spec leaving = given.leaves_at.seconds()
  claim succeeds
    == (arrival <= now.seconds() + 2_592_000
      and leaving > now.seconds()
      and arrival < leaving <= arrival + 86_400)

  (arrives_at, leaves_at) = (given.arrives_at.round_down(1s), given.leaves_at.round_down(1s))
  if arrives_at - now > max_notice { fail error.bad_request("arrives_at is over 30 days ahead") }
  if leaves_at <= now { fail error.bad_request("leaves_at isn't in the future") }
  if leaves_at <= arrives_at or leaves_at - arrives_at > max_stay {
    fail error.bad_request("leaves_at must be after arrives_at, and within 24 hours of it")
  }

  Slot { technician: given.technician, arrives_at, leaves_at }
}

spec fn is_open_for(booking: Booking, technician: Str) -> Bool {
  booking.ending is none and booking.slot.technician == technician
}

spec fn is_by_arrival(diary: [(Text, Booking)]) -> Bool {
  every j in 0..diary.size {
    every i in 0..j { diary[i].1.slot.arrives_at <= diary[j].1.slot.arrives_at }
  }
}

// Returns a technician's open bookings with their ids, by arrival and then store.
fn diary_of(state: State, technician: Str) -> List<(Text, Booking)> {
  claim is_by_arrival(result)
  claim every entry in result {
    state.bookings.row(entry.0) == some(entry.1) and is_open_for(entry.1, technician)
  }

  claim every id: Text {
    if state.bookings.row(id) is some(booking) and is_open_for(booking, technician) {
      any entry in result { entry.0 == id }
    }
  }

  state.bookings.all_by(it => it.open_for).under(technician).to_list()
}

// Whether an open booking with another id has the store, or has the technician for some of the
// time.
spec fn is_in_the_way(state: State, id: Str, wanted: Booking) -> Bool {
  any other_id: Text {
    other_id != id
      and state.bookings.row(other_id) is some(other)
      and other.ending is none
      and (other.store == wanted.store
        or (other.slot.technician == wanted.slot.technician
          and other.slot.arrives_at < wanted.slot.leaves_at
          and wanted.slot.arrives_at < other.slot.leaves_at))
  }
}

fn check_free(state: State, id: Str, wanted: Booking) {
  claim fails == is_in_the_way(state, id, wanted)

  if state.bookings.all_with_key(it => it.open_at, wanted.store).keys().any(other => other != id) {
    fail error.conflict("the store has another open booking", code: "store_booked")
  }

  diary = diary_of(state, wanted.slot.technician)
  if diary.any(((other_id, other)) => other_id != id and other.slot.overlaps(wanted.slot)) {
    fail error.conflict("the technician is booked for some of that time", code: "technician_busy")
  }
}

fn book(caller: Staff<Text>, request: Request, id: StoreId, given: Slot) -> Response {
  database.write(request, caller, (state, tx) => {
    access.permit_managing(tx.role)
    booking = Booking { store: id, slot: checked(given, tx.now), booked_by: tx.user_id }
    if not state.stores.has(id) { fail error.not_found() }

    booking_id = tx.new_id()
    check_free(state, booking_id, booking)
    state.bookings.insert(booking_id, booking)
    http.json_of(201, view(booking_id, booking))
  })
}

fn still_open(state: State, id: Str) -> Booking {
  booking = error.found(state.bookings.get(id))
  if booking.ending is not none {
    fail error.conflict("the booking has ended", code: "booking_ended")
  }

  booking
}

fn move(caller: Staff<Text>, request: Request, id: Str, given: Slot) -> Response {
  database.write(request, caller, (state, tx) => {
    access.permit_managing(tx.role)
    slot = checked(given, tx.now)
    booking = Booking { ..still_open(state, id), slot }
    check_free(state, id, booking)
    state.bookings.put(id, booking)
    http.json_of(200, view(id, booking))
  })
}

data GivenEnding is Json { outcome: Outcome, note: Note? }

fn end(caller: Staff<Text>, request: Request, id: Str, given: GivenEnding) -> Response {
  database.write(request, caller, (state, tx) => {
    access.permit_managing(tx.role)
    ending = Ending { outcome: given.outcome, note: given.note, ended_at: tx.now }
    booking = Booking { ..still_open(state, id), ending }
    state.bookings.put(id, booking)
    http.json_of(200, view(id, booking))
  })
}

data Handover is Json { from: Technician, to: Technician }
data HandedOver is Json { bookings: List<BookingView> }

// Both diaries are in order of arrival, so a booking that's over before the other diary's next one
// begins can't overlap any of the rest. One pass matters, since other writes wait for it.
fn diaries_overlap(ours: [(Text, Booking)], theirs: [(Text, Booking)]) -> Bool {
  proved require is_by_arrival(ours) and is_by_arrival(theirs)
  claim result == any one in ours {
    any other in theirs { one.1.slot.overlaps(other.1.slot) }
  }

  var i = 0, j = 0
  while i < ours.size and j < theirs.size {
    (one, other) = (ours[i].1.slot, theirs[j].1.slot)
    if one.overlaps(other) { return true }
    if one.leaves_at <= other.arrives_at { i += 1 } else { j += 1 }
  }

  false
}

spec fn are_booked_at_once(state: State, technician: Str, colleague: Str) -> Bool {
  any id: Text {
    any other_id: Text {
      state.bookings.row(id) is some(one)
        and state.bookings.row(other_id) is some(other)
        and is_open_for(one, technician)
        and is_open_for(other, colleague)
        and one.slot.arrives_at < other.slot.leaves_at
        and other.slot.arrives_at < one.slot.leaves_at
    }
  }
}

fn given_to(booking: Booking, technician: Technician) -> Booking {
  Booking { ..booking, slot: Slot { ..booking.slot, technician } }
}

fn reassign(edit state: State, from: Technician, to: Technician) -> HandedOver {
  claim fails == (from == to or are_booked_at_once(old state, from, to))
  claim identical(state, State { ..old state, bookings: state.bookings })

  // Only the technician changes, in all of `from`'s open bookings or, if it's refused, in none.
  claim every id: Text {
    if succeeds and (old state).bookings.row(id) is some(was) and is_open_for(was, from) {
      state.bookings.row(id) == some(Booking { ..was, slot: Slot { ..was.slot, technician: to } })
    } else {
      state.bookings.row(id) == (old state).bookings.row(id)
    }
  }

  // No store is left waiting for someone who isn't coming, or who has to be somewhere else.
  claim if succeeds {
    every id: Text {
      if state.bookings.row(id) is some(booking) { not is_open_for(booking, from) }
    }
  }

  claim if (old state).has_no_clash() { state.has_no_clash() }

  // The reply has just the bookings that were handed over, as they now stand.
  claim if succeeds {
    every shown in result.bookings {
      (old state).bookings.row(shown.id) is some(was)
        and is_open_for(was, from)
        and state.bookings.row(shown.id) is some(booking)
        and identical(shown, view(shown.id, booking))
    }
  }

  claim if succeeds {
    every id: Text {
      if (old state).bookings.row(id) is some(was) and is_open_for(was, from) {
        any shown in result.bookings { shown.id == id }
      }
    }
  }

  if from == to {
    fail error.bad_request("from and to are the same technician")
  }

  diary = diary_of(state, from)
  if diaries_overlap(diary, diary_of(state, to)) {
    fail error.conflict("the two technicians have bookings that overlap", code: "technician_busy")
  }

  var bookings = List<BookingView>()
  for done, (id, was) in diary {
    invariant bookings.size == done
    invariant every i in 0..done {
      identical(bookings[i], view(diary[i].0, given_to(diary[i].1, to)))
    }

    booking = given_to(was, to)
    state.bookings.put(id, booking)
    bookings.push(view(id, booking))
  }

  HandedOver { bookings }
}

fn hand_over(caller: Staff<Text>, request: Request, given: Handover) -> Response {
  database.write(request, caller, (state, tx) => {
    access.permit_managing(tx.role)
    http.json_of(200, reassign(edit state, given.from, given.to))
  })
}

data History { bookings: List<BookingView>, next: Text? }
History is Json { writes_null = true }

fn list_history(_: Staff<Text>, request: Request, id: StoreId, query: PageQuery) -> History {
  database.read(request, state => {
    if not state.stores.has(id) { fail error.not_found() }

    newest_first = state.bookings.all_with_key(it => it.store, id).reversed()
    page = newest_first.page(query.from, query.limit, (key, booking) => some(view(key, booking)))
    History { bookings: page.items, next: page.next }
  })
}

data OpenQuery is http.Query { technician: Technician?, from: Text = "", limit: PageSize = 100 }
data OpenBooking is Json { booking: format.Flat<BookingView>, is_needed: Bool }
data OpenBookings { bookings: List<OpenBooking>, next: Text? }
OpenBookings is Json { writes_null = true }

fn open_view(state: State, id: Str, booking: Booking, now: Moment) -> OpenBooking {
  OpenBooking {
    booking: format.Flat(view(id, booking)),
    is_needed: visits.is_on_visit_list(state, booking.store, now),
  }
}

fn list_open(_: Staff<Text>, request: Request, query: OpenQuery) -> OpenBookings {
  now = Clock.now()
  database.read(request, state => {
    page = match query.technician {
      none => state.bookings
        .all_by(it => it.open)
        .page(query.from, query.limit, (id, booking) => some(open_view(state, id, booking, now)))
      some(technician) => state.bookings
        .all_by(it => it.open_for)
        .under(technician)
        .page(query.from, query.limit, (id, booking) => some(open_view(state, id, booking, now)))
    }

    OpenBookings { bookings: page.items, next: page.next }
  })
}
