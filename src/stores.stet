// The routes by which staff register stores, look them up and issue their keys.
import codec
import error
import format
import json { Json }
import server/auth
import server/http { Request, Response, Staff }
import server/verbs { Verbs }
import ./access { Viewer }
import ./backlog { has_speed_to_spare }
import ./ledger { Ledger }
import ./numbers { Number, NumberSet }
import ./paging { PageQuery }
import ./state { database, Key, Reading, Settings, State, Store, StoreId }

pub fn add_routes(edit router: http.Router<Text>) {
  router.read("GET /stores", list)
  router.read("GET /stores/:id", show)
  router.write("PUT /stores/:id", register)
  router.write("POST /stores/:id/key", issue_key)
}

pub data StoreView {
  id: Text,
  settings: Settings,
  first_number: Number,
  registered_at: Moment,
  last_report: Reading?,
}

StoreView is Json { writes_null = true }

fn view(id: Str, store: Store) -> StoreView {
  StoreView {
    id,
    settings: store.settings,
    first_number: store.ledger.first,
    registered_at: store.registered_at,
    last_report: store.reading,
  }
}

data Stores { stores: List<StoreView>, next: Text? }
Stores is Json { writes_null = true }

fn list(_: Staff<Text>, request: Request, query: PageQuery) -> Stores {
  database.read(request, state => {
    page = state.stores.all().page(query.from, query.limit, (id, store) => some(view(id, store)))
    Stores { stores: page.items, next: page.next }
  })
}

fn show(viewer: Viewer, request: Request) -> StoreView {
  database.read(request, state => store_view(state, viewer.store_id))
}

pub fn store_view(state: State, id: Str) -> StoreView {
  view(id, error.found(state.stores.get(id)))
}

// A store that was trading before it was registered needn't start at batch 1.
data Registration is Json { settings: format.Flat<Settings>, first_number: Number? }

// Adds a store, or replaces the settings of one that's there.
fn register(caller: Staff<Text>, request: Request, id: StoreId, given: Registration) -> Response {
  database.write(request, caller, (state, tx) => {
    access.permit_managing(tx.role)
    is_new = not state.stores.has(id)
    store = save_settings(edit state, id, given, tx.now)
    http.json_of(if is_new { 201 } else { 200 }, view(id, store))
  })
}

fn new_store(settings: Settings, now: Moment) -> Store {
  Store { settings, registered_at: now, ledger: Ledger(1), confirmed_since_reading: NumberSet() }
}

fn save_settings(edit state: State, id: Str, given: Registration, now: Moment) -> Store {
  // Changing a store's settings is no sign of life.
  claim if succeeds and (old state).stores.row(id) is some(was) {
    state.stores.row(id) is some(store)
      and store.heard_at() == was.heard_at()
      and store.reading == was.reading
  }

  // An hour to catch up runs only while there's speed to spare, and isn't restarted meanwhile.
  claim if succeeds
      and (old state).stores.row(id) is some(was)
      and state.stores.row(id) is some(store) {
    if has_speed_to_spare(store) {
      store.clearing_since == (was.clearing_since else was.heard_at())
    } else {
      store.clearing_since is none
    }
  }

  settings = given.settings.value
  var store = state.stores.get(id) else new_store(settings, now)
  store.settings = settings
  store.clearing_since = store.catching_up_since()  // Closing can start it, and reopening end it.
  if given.first_number is some(first) and first != store.ledger.first {
    if not store.ledger.is_empty() or store.reading is not none {
      fail error.conflict("the store's numbering has already begun", code: "numbering_begun")
    }

    store.ledger = Ledger(first)
  }

  state.stores.put(id, store)
  store
}

// The key is shown only in this reply, and the store's previous key stops working.
fn issue_key(caller: Staff<Text>, request: Request, id: StoreId) -> Response {
  token = auth.new_token()
  database.write(request, caller, (state, tx) => {
    access.permit_managing(tx.role)
    if not state.stores.has(id) { fail error.not_found() }
    state.keys.put(id, Key { hash: codec.hex(token.hash) })
    http.json(201, json.object().put("store", id).finish()).with_token("key", token)
  })
}
