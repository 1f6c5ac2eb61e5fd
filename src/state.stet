// The stored data, and the rules that every change to it has to follow.
import error
import json { Json }
import server/saved_state { Tx }
import server/store
import ./access
import ./ledger { Ledger }

pub type StoreId = Text
  where 1 <= it.size <= 64 and it.bytes.all(byte => byte is 'a'..='z' | '0'..='9' | '-'),
    "must be 1 to 64 lower-case letters, digits or hyphens"

pub type Name = Text where 1 <= it.size <= 200

// A length of time in seconds, up to a year.
pub type Period = Int where 1 <= it <= 31_536_000

// How long after it's made each kind of batch has to be at headquarters.
pub data Windows is Json {
  payment: Period = 14_400,
  stock: Period = 43_200,
  sales: Period = 86_400,
}

pub data Settings is Json {
  name: Name,
  deliver_within_seconds: Windows = Windows {},
  silent_after_seconds: Period = 900,
}

pub data Store { settings: Settings, registered_at: Moment, ledger: Ledger }

// This bounds the work for one store, and stops a mistyped number from opening a vast gap.
const max_owed_batches = 100_000

pub fn Store.check_quota(self) {
  if @ledger.owed_count() > max_owed_batches {
    fail error.conflict("the store would owe over 100,000 batches", code: "too_many_owed")
  }
}

// The hash of the key that a store's server signs in with.
pub data Key { hash: Text }
pub data KeyIndexes { hash: store.Index<Text> }

KeyIndexes is store.Indexes<Text, Key> {
  fn add_keys(edit self, _id: Text, key: Key) { @hash.add_unique(key.hash) }
}

pub type State {
  pub stores: store.Table<Text, Store> = store.Table(),
  pub keys: store.Table<Text, Key, store.InMemory, KeyIndexes> = store.Table(),  // by store
}

pub State is store.Tables

pub const database = saved_state.Database<State>.new()

pub State is saved_state.Stored {
  // A store's key may be replaced while a request that used it is still running.
  fn check_caller(self, user: saved_state.AppUser, _now: Moment) {
    hash = user.key_hash else return
    if @keys.find(it => it.hash, hash) is none { fail error.new(401, code: "key_replaced") }
  }

  fn rules(before: State, after: State, edit tx: Tx) {
    State { stores, keys } = after  // A new table won't compile until it's listed here.

    // Removing a store would drop all that it owes.
    none_removed = stores.all_changes(before.stores, (_, _, new_store) => new_store is not none)
    tx.guard_rule("a store is never removed", none_removed)

    nothing_forgotten = stores.all_changes(before.stores, (_, old_store, new_store) => {
      was = old_store else return true
      new_store is some(now) and now.ledger.extends(was.ledger)
    })

    tx.guard_rule("no known number and no receipt is forgotten", nothing_forgotten)

    none_confirmed = stores.all_changes(before.stores, (_, old_store, new_store) => {
      now = new_store else return true
      was = old_store else return now.ledger.received.is_empty()
      now.ledger.received == was.ledger.received
    })

    may_confirm = tx.role == access.headquarters_role
    tx.guard_rule("only headquarters confirms a batch", may_confirm or none_confirmed)

    same_keys = keys.all_changes(before.keys, (_, old_key, new_key) => old_key == new_key)
    tx.guard_rule("only staff issue keys", tx.role == access.staff_role or same_keys)
  }
}
