// The routes by which staff register stores.
import error
import format
import json { Json }
import server/http { Request, Response, Staff }
import server/verbs { Verbs }
import ./ledger { Ledger, Number }
import ./state { database, Settings, Store, StoreId }

pub fn add_routes(edit router: http.Router<Text>) { router.write("PUT /stores/:id", register) }

data StoreView is Json { id: Text, settings: Settings, first_number: Number, registered_at: Moment }

fn view(id: Str, store: Store) -> StoreView {
  StoreView {
    id,
    settings: store.settings,
    first_number: store.ledger.first,
    registered_at: store.registered_at,
  }
}

// A store that was trading before it was registered needn't start at batch 1.
data Registration is Json { settings: format.Flat<Settings>, first_number: Number? }

// Adds a store, or replaces the settings of one that's there.
fn register(caller: Staff<Text>, request: Request, id: StoreId, given: Registration) -> Response {
  database.write(request, caller, (state, tx) => {
    settings = given.settings.value
    is_new = not state.stores.has(id)
    var store = state.stores.get(id)
      else Store { settings, registered_at: tx.now, ledger: Ledger(1) }
    store.settings = settings
    if given.first_number is some(first) and first != store.ledger.first {
      if not store.ledger.is_empty() {
        fail error.conflict("the store's numbering has already begun", code: "numbering_begun")
      }

      store.ledger = Ledger(first)
    }

    state.stores.put(id, store)
    http.json_of(if is_new { 201 } else { 200 }, view(id, store))
  })
}
