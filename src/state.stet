// The stored data, and the rules that every change to it has to follow. The comments here
// describe what today's program writes. older_data.stet has what else may be found.
import error
import json { Json }
import server/saved_state { Tx }
import server/store
import ./access
import ./ledger { Ledger }
import ./numbers { Number, NumberSet }

pub type StoreId = Text
  where 1 <= it.size <= 64 and it.bytes.all(byte => byte is 'a'..='z' | '0'..='9' | '-'),
    "must be 1 to 64 lower-case letters, digits or hyphens"

pub type Name = Text where 1 <= it.size <= 200

// A length of time in seconds, up to a year.
pub type Period = Int where 1 <= it <= 31_536_000

// How long after it's made each kind of batch has to be at headquarters.
pub data Windows is Json {
  payment: Period = 14_400,
  stock: Period = 43_200,
  sales: Period = 86_400,
}

pub fn Windows.for_kind(self, kind: Kind) -> Period {
  match kind {
    :payment => @payment
    :stock => @stock
    :sales => @sales
  }
}

pub fn Windows.shortest(self) -> Period { min(@payment, min(@stock, @sales)) }

pub data Settings is Json {
  name: Name,
  deliver_within_seconds: Windows = Windows {},
  silent_after_seconds: Period = 900,
  is_closed: Bool = false,  // A closed store makes no new records.
}

// The kinds of record, from the most to the least important.
pub type Kind = payment | stock | sales

pub type BatchBytes = Int where 1 <= it <= 1_000_000_000
pub type DiskBytes = Int where 0 <= it <= 1_000_000_000_000_000
pub type Speed = Int where 0 <= it <= 10_000_000_000  // in bytes a second
pub type WriteSpeed = Int where 0 <= it <= 100_000_000
pub type LastNumber = Int where 0 <= it <= 1_000_000_000_000_000  // 0 before the first batch
pub type NumberOrNext = Int where 1 <= it <= 1_000_000_000_000_001

pub data Details { kind: Kind, bytes: BatchBytes, created_at: Moment }

// A batch that no report has listed is known only because a later number is. Its row has the time
// of the last report before that, or the registration's if there was none.
pub type Batch =
  | listed(Details)
  | unlisted_after_registration(Moment)
  | unlisted_after_report(Moment)

pub Batch is store.Row {
  unlisted_after_registration as "unlisted"
  unlisted_after_report as "after_report"
}

// A report's place among a store's others, whenever it arrives.
pub data Stamp { taken_at: Moment, last_number: LastNumber }
pub Stamp is Ordered

// A store's disk and connection, as its latest report gave them.
pub data Reading {
  taken_at: Moment,
  last_number: LastNumber,
  oldest_on_disk: Number,                    // from the latest report that gave it
  oldest_unconfirmed: NumberOrNext? = none,  // the batch that `free_bytes` runs up to
  free_bytes: DiskBytes,
  write_bytes_per_second: WriteSpeed,
  link_bytes_per_second: Speed,
}

pub Reading is Json { writes_null = true }

pub data Store {
  settings: Settings,
  registered_at: Moment,
  ledger: Ledger,
  reading: Reading? = none,
  clearing_since: Moment? = none,         // since when its link has had speed to spare
  typical_bytes: BatchBytes = 1_000_000,  // the size to assume for an unlisted batch
  oldest_given_by: Stamp? = none,         // the report that `oldest_on_disk` is from
  sized_by: Stamp? = none,                // the report that `typical_bytes` is from
  trading_since: Moment? = none,          // the earliest time in any of its reports
  // The batches that were owed at its reading, and have been confirmed since (room.stet). Only
  // older data has none.
  confirmed_since_reading: NumberSet? = none,
}

pub Store is store.Row { confirmed_since_reading as "since_reading" }

// Nothing is known of what the store has done since this time.
pub fn Store.heard_at(self) -> Moment {
  claim result == if @reading is some(reading) { reading.taken_at } else { @registered_at }

  @reading?.taken_at else @registered_at
}

// The row for a number that becomes known now, without a listing.
pub fn Store.unlisted_row(self) -> Batch {
  if @reading is some(reading) {
    :unlisted_after_report(reading.taken_at)
  } else {
    :unlisted_after_registration(@registered_at)
  }
}

pub fn Store.is_silent(self, now: Moment) -> Bool {
  now - @heard_at() > @settings.silent_after_seconds * 1s
}

// A closed store makes no new records, whatever speed it reported.
pub fn Store.write_speed(self) -> WriteSpeed {
  if @settings.is_closed { 0 } else { @reading?.write_bytes_per_second else 0 }
}

// What's left of the link for the backlog, once it has carried the store's new records.
pub fn Store.spare_speed(self) -> Speed {
  reading = @reading else return 0
  max(reading.link_bytes_per_second - @write_speed(), 0)
}

// When the hour to catch up began, or none if the link has no speed to spare. If that speed comes
// from closing the store, it's the time of the latest report.
pub fn Store.catching_up_since(self) -> Moment? {
  if @spare_speed() > 0 { @clearing_since else @heard_at() } else { none }
}

pub fn Store.oldest_on_disk(self) -> Number {
  claim result == if @reading is some(reading) { reading.oldest_on_disk } else { @ledger.first }

  @reading?.oldest_on_disk else @ledger.first
}

pub fn Store.oldest_unconfirmed(self) -> NumberOrNext? {
  claim result == if @reading is some(reading) { reading.oldest_unconfirmed } else { none }

  (try @reading).oldest_unconfirmed
}

const max_owed_on_disk = 100_000   // This bounds the work of a projection.
const max_newly_owed = 100_000     // A wrong number can't open a vast gap.
const max_owed_in_all = 1_000_000  // One faulty server can't fill the service.

// Whether a request may leave the store like this. An overwritten batch uses none of the allowance
// for those on the disk.
pub spec fn Store.is_within_quota(self, owed_before: Int) -> Bool {
  @ledger.owed_from(@oldest_on_disk()) <= 100_000
    and @ledger.owed_in_all() <= owed_before + 100_000
    and @ledger.owed_in_all() <= 1_000_000
}

pub fn Store.check_quota(self, owed_before: Int) {
  claim succeeds == @is_within_quota(owed_before)

  if @ledger.owed_count_from(@oldest_on_disk()) > max_owed_on_disk {
    fail error.conflict(
      "the store would owe over 100,000 batches on its disk",
      code: "too_many_owed",
    )
  }

  owed = @ledger.owed_count()
  if owed - owed_before > max_newly_owed {
    fail error.conflict(
      "the store would owe over 100,000 more batches at once",
      code: "too_many_owed",
    )
  }

  if owed > max_owed_in_all {
    fail error.conflict("the store would owe over 1,000,000 batches in all", code: "too_many_owed")
  }
}

// The hash of the key that a store's server signs in with.
pub data Key { hash: Text }
pub data KeyIndexes { hash: store.Index<Text> }

KeyIndexes is store.Indexes<Text, Key> {
  fn add_keys(edit self, _id: Text, key: Key) { @hash.add_unique(key.hash) }
}

// A technician isn't registered, and is spelled as a store's id is.
pub type Technician = StoreId

pub data Slot is Json { technician: Technician, arrives_at: Moment, leaves_at: Moment }

// Times that only touch don't overlap.
pub fn Slot.overlaps(self, other: Slot) -> Bool {
  @arrives_at < other.leaves_at and other.arrives_at < @leaves_at
}

pub type Outcome = fixed | not_fixed | cancelled
pub type Note = Text where it.size <= 500
pub data Ending { outcome: Outcome, note: Note?, ended_at: Moment }

// A booking is open until it has an ending.
pub data Booking { store: Text, slot: Slot, booked_by: Text, ending: Ending? = none }

pub data BookingIndexes {
  store: store.Index<Text>,
  open_at: store.Index<Text>,
  open: store.Index<(Moment, Text)>,            // by arrival and store
  open_for: store.Index<(Text, Moment, Text)>,  // by technician, arrival and store
}

BookingIndexes is store.Indexes<Text, Booking> {
  fn add_keys(edit self, _id: Text, booking: Booking) {
    @store.add(booking.store)
    if booking.ending is none {
      @open_at.add_unique(booking.store)
      @open.add((booking.slot.arrives_at, booking.store))
      @open_for.add((booking.slot.technician, booking.slot.arrives_at, booking.store))
    }
  }
}

pub type State {
  pub stores: store.Table<Text, Store> = store.Table(),
  pub keys: store.Table<Text, Key, store.InMemory, KeyIndexes> = store.Table(),  // by store
  // Every owed batch, by store and number. room.stet says which confirmed ones are here too.
  pub batches: store.Table<(Text, Int), Batch> = store.Table(),
  // By id, which is the order that they were made in.
  pub bookings: store.Table<Text, Booking, store.InMemory, BookingIndexes> = store.Table(),
}

pub State is store.Tables

pub data NoSuchStore {}

// A claim has to prove that its calls don't fail, so one that uses this says that the store exists.
pub spec fn State.store_at(self, id: Str) -> Store fails NoSuchStore {
  @stores.row(id) else fail NoSuchStore {}
}

// Each owed number has a row, or it would drop out of the sending order and the visit list. Each
// row is of a known number, so none is in the way when the next one is learned of.
pub spec fn State.is_valid(self) -> Bool {
  every key: (Text, Int) {
    match @stores.row(key.0) {
      none => @batches.row(key) is none
      some(store) => if @batches.row(key) is none {
        not store.ledger.owes(key.1)
      } else {
        store.ledger.first <= key.1 <= store.ledger.highest
      }
    }
  }
}

spec fn holds_technician_at(booking: Booking, time: Moment) -> Bool {
  booking.slot.arrives_at <= time < booking.slot.leaves_at
}

// No two technicians are sent to one store, and none has to be in two places at once.
pub spec fn State.has_no_clash(self) -> Bool {
  every id: Text {
    every other_id: Text {
      if id != other_id
          and @bookings.row(id) is some(one)
          and @bookings.row(other_id) is some(other)
          and one.ending is none
          and other.ending is none {
        one.store != other.store and every time: Moment {
          if holds_technician_at(one, time) and holds_technician_at(other, time) {
            one.slot.technician != other.slot.technician
          }
        }
      }
    }
  }
}

pub proof fn new_state_is_valid() { claim State {}.is_valid() and State {}.has_no_clash() }

pub spec fn are_in_order(rows: [(Int, Batch)]) -> Bool {
  every j in 0..rows.size {
    every i in 0..j { rows[i].0 < rows[j].0 }
  }
}

// Returns one store's batches from `oldest` on, with their numbers.
pub fn State.rows_of(self, id: Str, oldest: Int) -> List<(Int, Batch)> {
  claim are_in_order(result)
  claim every row in result { row.0 >= oldest and @batches.row((id, row.0)) == some(row.1) }
  claim every number: Int {
    if number >= oldest and @batches.row((id, number)) is not none {
      any row in result { row.0 == number }
    }
  }

  var rows = List<(Int, Batch)>()
  for row in @batches.all().under(id).from((id, oldest)) {
    invariant every key: (Text, Int) {
      if _rest.rows_left().has(key) {
        every done in rows { done.0 < key.1 }
      }
    }

    invariant every number: Int {
      if number >= oldest and @batches.row((id, number)) is not none {
        _rest.rows_left().has((id, number)) or any done in rows { done.0 == number }
      }
    }

    rows.push((row.key().1, row.value()))
  }

  rows
}

// Adds a row for each owed batch that the ledger has learned of since it ended at `known_through`.
pub fn State.add_unlisted(edit self, id: Str, ledger: Ledger, known_through: Int, unlisted: Batch) {
  claim identical(self, State { ..old self, batches: @batches })
  claim every key: (Text, Int) {
    if key.0 == id and known_through < key.1 <= ledger.highest and not ledger.is_received(key.1) {
      (old @batches).row(key) is none and @batches.row(key) == some(unlisted)
    } else {
      @batches.row(key) == (old @batches).row(key)
    }
  }

  for number in known_through + 1..=ledger.highest {
    if not ledger.is_received(number) { @batches.insert((id, number), unlisted) }
  }
}

// Returns a store's open booking, with its id.
pub fn State.open_booking(self, id: Str) -> (Text, Booking)? {
  claim match result {
    some((key, booking)) =>
      @bookings.row(key) == some(booking) and booking.store == id and booking.ending is none
    none => every key: Text {
      if @bookings.row(key) is some(booking) { booking.store != id or booking.ending is not none }
    }
  }

  @bookings.find(it => it.open_at, id)
}

pub fn State.last_booking(self, id: Str) -> Booking? {
  claim if result is some(booking) {
    booking.store == id and any key: Text { @bookings.row(key) == some(booking) }
  }

  @bookings.all_with_key(it => it.store, id).reversed().limit(1).values().first()
}

pub const database = saved_state.Database<State>.new()

pub State is saved_state.Stored {
  // A store's key may be replaced while a request that used it is still running.
  fn check_caller(self, user: saved_state.AppUser, _now: Moment) {
    hash = user.key_hash else return
    if @keys.find(it => it.hash, hash) is none { fail error.new(401, code: "key_replaced") }
  }

  fn rules(before: State, after: State, edit tx: Tx) {
    // A new table won't compile until it's listed here.
    State { stores, keys, batches, bookings } = after

    // Removing a store would drop all that it owes.
    none_removed = stores.all_changes(before.stores, (_, _, new_store) => new_store is not none)
    kept_none_removed = tx.keeps_rule("a store is never removed", none_removed)
    proved require kept_none_removed

    nothing_forgotten = stores.all_changes(before.stores, (_, old_store, new_store) => {
      was = old_store else return true
      new_store is some(now) and now.ledger.extends(was.ledger)
    })

    kept_nothing_forgotten =
      tx.keeps_rule("no known number and no receipt is forgotten", nothing_forgotten)
    proved require kept_nothing_forgotten

    none_confirmed = stores.all_changes(before.stores, (_, old_store, new_store) => {
      now = new_store else return true
      was = old_store else return now.ledger.received.is_empty()
      now.ledger.received == was.ledger.received
    })

    may_confirm = tx.role == access.headquarters_role
    kept_confirming =
      tx.keeps_rule("only headquarters confirms a batch", may_confirm or none_confirmed)
    proved require kept_confirming

    same_keys = keys.all_changes(before.keys, (_, old_key, new_key) => old_key == new_key)
    kept_keys = tx.keeps_rule("only staff issue keys", tx.role == access.staff_role or same_keys)
    proved require kept_keys

    owed_kept = batches.all_changes(before.batches, ((id, number), old_batch, new_batch) => {
      match (old_batch, new_batch) {
        (none, _) => true
        (some(:unlisted_after_registration(_) | :unlisted_after_report(_)), some(:listed(_))) =>
          true
        (_, none) => stores.read(id, store => store.ledger.is_received(number)) == true
        else => old_batch == new_batch
      }
    })

    kept_owed = tx.keeps_rule("an owed batch is never dropped or redated", owed_kept)
    proved require kept_owed

    only_own = stores.all_changes(
      before.stores,
      (id, _, _) => access.may_reach(tx.user_id, tx.role, id),
    )
      and batches.all_changes(
        before.batches,
        ((id, _), _, _) => access.may_reach(tx.user_id, tx.role, id),
      )
    kept_only_own = tx.keeps_rule("a store changes only its own rows", only_own)
    proved require kept_only_own

    // A receipt is no sign of life, and nor is a time that's far ahead.
    truly_heard = stores.all_changes(before.stores, (_, old_store, new_store) => {
      now = new_store else return true
      was = old_store else return now.reading is none and now.registered_at == tx.now
      if now.registered_at != was.registered_at { return false }
      if now.reading == was.reading { return true }
      if tx.role == access.headquarters_role { return false }

      taken_at = now.reading?.taken_at else return false
      was.reading?.taken_at == taken_at
        or (was.reading?.taken_at else taken_at) <= taken_at <= tx.now + 5m
    })

    kept_truly_heard = tx.keeps_rule("only a newer reading is a sign of life", truly_heard)
    proved require kept_truly_heard

    // Settings move deadlines, and can take a store off the visit list.
    same_settings = stores.all_changes(
      before.stores,
      (_, old_store, new_store) => old_store?.settings == new_store?.settings,
    )
    kept_settings = tx.keeps_rule(
      "only staff register a store or change its settings",
      tx.role == access.staff_role or same_settings,
    )
    proved require kept_settings

    same_bookings = bookings.all_changes(before.bookings, (_, was, now) => was == now)
    kept_booking =
      tx.keeps_rule("only staff change bookings", tx.role == access.staff_role or same_bookings)
    proved require kept_booking

    history_kept = bookings.all_changes(before.bookings, (_, old_booking, new_booking) => {
      was = old_booking else return true
      now = new_booking else return false
      now == was
        or (was.ending is none and now.store == was.store and now.booked_by == was.booked_by)
    })

    kept_history =
      tx.keeps_rule("a booking is never lost, and an ended one never changes", history_kept)
    proved require kept_history

    // Forecasts are made from these two tables alone.
    same_backlogs = stores.all_changes(before.stores, (_, was, now) => was == now)
      and batches.all_changes(before.batches, (_, was, now) => was == now)
    kept_backlogs = tx.keeps_rule("a booking changes no backlog", same_bookings or same_backlogs)
    proved require kept_backlogs

    if not tx.skips_proof {
      proved require if before.is_valid() { after.is_valid() }
      proved require if before.has_no_clash() { after.has_no_clash() }
    }
  }
}
