// The routes by which staff register stores.
import json { Json }
import server/http { Request, Response, Staff }
import server/verbs { Verbs }
import ./state { database, Settings, Store, StoreId }

pub fn add_routes(edit router: http.Router<Text>) { router.write("PUT /stores/:id", register) }

data StoreView is Json { id: Text, settings: Settings, registered_at: Moment }

fn view(id: Str, store: Store) -> StoreView {
  StoreView { id, settings: store.settings, registered_at: store.registered_at }
}

// Adds a store, or replaces the settings of one that's there.
fn register(caller: Staff<Text>, request: Request, id: StoreId, settings: Settings) -> Response {
  database.write(request, caller, (state, tx) => {
    is_new = not state.stores.has(id)
    var store = state.stores.get(id) else Store { settings, registered_at: tx.now }
    store.settings = settings
    state.stores.put(id, store)
    http.json_of(if is_new { 201 } else { 200 }, view(id, store))
  })
}
