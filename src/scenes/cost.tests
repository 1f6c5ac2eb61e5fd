// What waiting for a technician costs a store.
import server/scenarios { wait }
import /src/main { with_server }
import ./helpers { add_store, at, cost_until, filling_up, set_closed, staff, Harm, ShownCost }

with scenarios

test "the cost of waiting counts what's late or overwritten in a second before then" {
  with_server(() => {
    add_store("leeds", filling_up())
    nothing = `{"payment":0,"stock":0,"sales":0,"unlisted":0,"unreported_bytes":0}`
    expect staff().get("/stores/leeds/cost?until=2027-03-01T09:30:00Z").body
      == `{"until":"2027-03-01T09:30:00.000Z","is_estimated":true,"late":`
        + nothing
        + `,"overwritten":`
        + nothing
        + "}"
    expect cost_until("leeds", at(30) + 999ms).late == Harm {}

    late = Harm { payment: 1, unlisted: 1 }
    expect cost_until("leeds", at(30) + 1s).late == late
    expect cost_until("leeds", at(60))
      == ShownCost { until: at(60), is_estimated: true, late, overwritten: Harm {} }

    in_five_hours = cost_until("leeds", at(300))
    expect in_five_hours.late == Harm { ..late, unreported_bytes: 360_000 }
    expect in_five_hours.overwritten == Harm { ..late, sales: 1, unreported_bytes: 1_080_000 }

    set_closed("leeds", true)
    expect cost_until("leeds", at(300)) == ShownCost { ..in_five_hours, late, overwritten: Harm {} }
  })
}

test "a cost needs a time within 30 days, and a past one counts as now" {
  with_server(() => {
    add_store("leeds", filling_up())
    for query in ["", "?until=", "?until=soon", "?until={at(30 * 1_440) + 1s}"] {
      expect staff().get("/stores/leeds/cost{query}").status() == 400
    }

    expect cost_until("leeds", at(30 * 1_440)).late.sales == 1
    expect staff().get("/stores/york/cost?until={at(60)}").status() == 404

    wait(45m)
    for past in [at(0), Moment.from_seconds(-1)] {
      shown = cost_until("leeds", past)
      expect shown.until.seconds() == at(45).seconds() and shown.late.payment == 1
    }
  })
}
