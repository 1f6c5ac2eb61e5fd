// Proves that what a store's key can read doesn't depend on any other store. Nothing calls this.
import error
import ./access
import ./outlook { BacklogView, HeadSize, Order }
import ./receipts { Ranges }
import ./state { State }
import ./stores { StoreView }

// Every route that takes a `Viewer`. Add a case for each new one.
pub type Get = store | ranges | backlog | sending_order(limit: HeadSize)

type Reply =
  | store(StoreView)
  | ranges(Ranges)
  | backlog(BacklogView)
  | sending_order(Order)
  | refused(error.Error)

// What the server of the store `own` gets when it asks about the store `id`.
fn reply_to(state: State, own: Str, get: Get, id: Str, now: Moment) -> Reply fails nothing {
  {
    access.permit_viewing(access.store_caller(own), access.store_role, id)
    match get {
      :store => Reply.store(stores.store_view(state, id))
      :ranges => Reply.ranges(receipts.ranges_view(state, id))
      :backlog => Reply.backlog(outlook.backlog_view(state, id, now))
      :sending_order(limit) => Reply.sending_order(outlook.order_view(state, id, limit, now))
    }
  } catch refusal {
    Reply.refused(refusal)
  }
}

spec fn agree_on(a: State, b: State, id: Str) -> Bool {
  a.stores.row(id) == b.stores.row(id)
    and every number: Int { a.batches.row((id, number)) == b.batches.row((id, number)) }
}

// The other stores may differ in any way, or not exist. Refusals are compared too.
pub fn other_stores_change_no_reply(
  a: State,
  b: State,
  own: Str,
  get: Get,
  id: Str,
  now: Moment,
) -> ProofOnly<Bool> fails nothing {
  claim result

  oldest = a.stores.get(own)?.oldest_on_disk() else 1
  (rows, other_rows) = (a.rows_of(own, oldest), b.rows_of(own, oldest))
  prove if agree_on(a, b, own) { rows == other_rows } by {
    same_members_sorted(rows, other_rows, (x, y) => x.0 < y.0)
  }

  (first, second) = (reply_to(a, own, get, id, now), reply_to(b, own, get, id, now))
  proof_only(not agree_on(a, b, own) or identical(first, second))
}
