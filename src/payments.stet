// The guide's record of what they hold for each person. The money itself changes hands outside the
// app. These calls still work once an outing is over or canceled, since people pay late and get
// refunds.
import calls { Seen }
import server/backend { Tx }
import ../share/money { Shillings }
import ../share/refusals
import ./access
import ./state { Payment, State }

// `share` and `refund` are those that the guide was shown. A tick records the one, and an untick
// clears the other, which is 0 if they were shown none.
export mutation set_paid(
  edit db: State,
  edit tx: Tx,
  rider_id: Text,
  outing_id: Text,
  has_paid: Bool,
  share: Seen<Shillings>,
  refund: Seen<Int>,
) {
  claim succeeds
    == (db.outings.row(outing_id) is some(outing)
      and outing.guide_id == tx.user_id
      and outing.confirmed is some(group)
      and group.riders.has(rider_id)
      and if has_paid {
        share.value == group.share
      } else {
        refund.value == (old db).refund_for(outing_id, rider_id)
      })

  claim if succeeds {
    loses_no_other_refund(old db, db, (outing_id, rider_id), refund.value)
  }

  // A tick records the share that the guide saw, but never wipes out a refund that's still due.
  spec had = (old db).payments.row((outing_id, rider_id))
  claim if succeeds {
    only_payment_changed(old db, db, (outing_id, rider_id))
      and match db.payments.row((outing_id, rider_id)) {
        none => not has_paid
        some(payment) => has_paid
          and if had is none { payment.amount == share.value } else { had == payment }
      }
  }

  outing = access.own_outing(db, tx, outing_id)
  group = outing.confirmed else fail calls.invalid(not_booked)
  if not group.riders.has(rider_id) { fail calls.invalid(not_booked) }
  key = (outing_id, rider_id)
  if not has_paid {
    refund.check_unchanged(db.refund_for(outing_id, rider_id), message: refusals.amount_has_changed)
    db.payments.remove(key)
    return
  }

  share.check_unchanged(group.share, message: refusals.amount_has_changed)
  if not db.payments.has(key) {
    db.payments.put(key, Payment { ticked_at: tx.now, amount: group.share })
  }
}

const not_booked = "They aren't booked on this outing."

// Records that a refund has been paid back. `refund` is the one that was on the guide's screen.
export mutation pay_back(
  edit db: State,
  edit tx: Tx,
  person_id: Text,
  outing_id: Text,
  refund: Seen<Int>,
) {
  claim succeeds
    == (db.outings.row(outing_id) is some(outing)
      and outing.guide_id == tx.user_id
      and refund.value > 0
      and refund.value == (old db).held_for(outing_id, person_id) - outing.owed_by(person_id))

  // The guide holds just that much less for them, and the same for everyone else.
  claim if succeeds {
    db.held_for(outing_id, person_id) == (old db).held_for(outing_id, person_id) - refund.value
      and only_payment_changed(old db, db, (outing_id, person_id))
  }

  claim if succeeds {
    loses_no_other_refund(old db, db, (outing_id, person_id), refund.value)
  }

  outing = access.own_outing(db, tx, outing_id)
  due = db.refund_for(outing_id, person_id)
  refund.check_unchanged(due, message: refusals.amount_has_changed)
  if due == 0 { fail calls.invalid("They aren't due a refund.") }
  key = (outing_id, person_id)
  owed = outing.owed_by(person_id)
  if owed == 0 {
    db.payments.remove(key)
  } else {
    _ = db.payments.update(key, payment => { payment.amount = owed })
  }
}

spec fn only_payment_changed(before: State, after: State, key: (Text, Text)) -> Bool {
  after.payments.differs_only_at(before.payments, key)
    and identical(after, State { ..before, payments: after.payments })
}

// The only refund that may have fallen, on any outing, is the one that the guide named, by whose it
// is and all that it came to.
spec fn loses_no_other_refund(
  before: State,
  after: State,
  named: (Text, Text),
  amount: Int,
) -> Bool {
  every key: (Text, Text) {
    due = before.refund_for(key.0, key.1)
    after.refund_for(key.0, key.1) >= due or (key == named and amount == due)
  }
}
