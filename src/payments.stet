// The guide's record of who has paid. The money itself changes hands outside the app.
import calls
import server/backend { Tx }
import ./access
import ./state { State }

// This still works once an outing is over or canceled, since people pay late and get refunds.
export mutation set_paid(
  edit db: State,
  edit tx: Tx,
  rider_id: Text,
  outing_id: Text,
  has_paid: Bool,
) {
  claim succeeds
    == (db.outings.row(outing_id) is some(outing)
      and outing.guide_id == tx.user_id
      and outing.confirmed is some(group)
      and group.riders.has(rider_id))
  claim if succeeds {
    (db.payments.row((outing_id, rider_id)) is not none) == has_paid
      and db.payments.differs_only_at((old db).payments, (outing_id, rider_id))
  }

  if not access.own_outing(db, tx, outing_id).has_booked(rider_id) {
    fail calls.invalid("They aren't booked on this outing.")
  }

  key = (outing_id, rider_id)
  if has_paid { db.payments.put(key, tx.now) } else { db.payments.remove(key) }
}
