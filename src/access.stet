// Who may see and do what. Queries and mutations ask these functions, and don't test the user
// themselves. limits.stet says who may see a limit.
import calls
import server/backend { Tx, User }
import ../share/plan { least_gap_text, Terms }
import ./clashes
import ./roles { Role }
import ./state { Outing, State }

pub fn may_post(user: User) -> Bool { user.role >= Role.guide.rank() }

pub fn check_may_post(tx: Tx) {
  if tx.role < Role.guide.rank() { fail calls.forbidden("Only a guide can post an outing.") }
}

// Everyone who is signed in may see every outing.
pub fn outing(db: State, id: Str) -> Outing {
  db.outings.get(id) else fail calls.not_found("There's no such outing.")
}

pub fn is_guide_of(user: User, saved: Outing) -> Bool { saved.guide_id == user.id }

pub fn outing_to_offer_on(db: State, tx: Tx, id: Str) -> Outing {
  saved = outing(db, id)
  if saved.guide_id == tx.user_id { fail calls.forbidden("You can't offer on your own outing.") }
  check_takes_offers(saved, tx.now)
  if saved.has_rider(tx.user_id) { fail calls.invalid(was_confirmed) }
  saved
}

// This doesn't stop a withdrawal, since an earlier release may have saved an offer that clashes.
pub fn check_is_free_for(db: State, tx: Tx, saved: Outing) {
  (_, booked) = clashes.bookings(db, tx.user_id, saved.terms).first() else return
  fail calls.invalid(
    "You're booked on “{booked.description.title}”, which leaves less than {least_gap_text} before or after this outing."
  )
}

// This doesn't say whose clash it would be, or with what, since a booking is private.
pub fn check_move_makes_no_clash(db: State, now: Moment, id: Str, saved: Outing, terms: Terms) {
  proved require db.outings.row(id) == saved

  if clashes.move_adds_a_clash(db, now, id, saved, terms) {
    fail calls.invalid(
      "That's less than {least_gap_text} from another outing for someone who is booked or offering on this one. Choose another time.",
      field: "terms.leaves_at",
    )
  }
}

pub fn outing_to_leave(db: State, tx: Tx, id: Str) -> Outing {
  saved = outing(db, id)
  if not saved.has_rider(tx.user_id) { fail calls.forbidden("You aren't booked on this outing.") }
  check_takes_offers(saved, tx.now)
  saved
}

pub fn own_outing(db: State, tx: Tx, id: Str) -> Outing {
  saved = outing(db, id)
  if saved.guide_id != tx.user_id {
    fail calls.forbidden("Only this outing's guide can do that.")
  }

  saved
}

// A photographer only learns who else is going once they're confirmed to go together.
pub fn may_see_riders(user: User, saved: Outing) -> Bool {
  is_guide_of(user, saved) or saved.has_rider(user.id)
}

pub fn may_see_payment(user: User, saved: Outing, rider_id: Str) -> Bool {
  is_guide_of(user, saved) or rider_id == user.id
}

pub fn may_see_request(user: User, saved: Outing, rider_id: Str) -> Bool {
  is_guide_of(user, saved) or rider_id == user.id
}

pub fn may_cancel(user: User, saved: Outing) -> Bool {
  is_guide_of(user, saved) or user.role >= Role.admin.rank()
}

pub fn outing_to_cancel(db: State, tx: Tx, id: Str) -> Outing {
  if tx.role >= Role.admin.rank() { outing(db, id) } else { own_outing(db, tx, id) }
}

pub fn check_is_open(saved: Outing, now: Moment) {
  match saved.phase(now) {
    :open => {}
    :confirmed => fail calls.invalid(was_confirmed)
    :canceled => fail calls.invalid(was_canceled)
    :lapsed => fail calls.invalid(has_passed)
  }
}

pub fn check_takes_offers(saved: Outing, now: Moment) {
  if saved.takes_offers(now) { return }
  if saved.has_standby and saved.phase(now) is :confirmed { fail calls.invalid(has_passed) }
  check_is_open(saved, now)
}

pub fn check_can_move(saved: Outing, now: Moment) {
  if saved.can_move(now) { return }
  fail calls.invalid(if saved.phase(now) is :canceled { was_canceled } else { has_passed })
}

pub fn check_is_active(saved: Outing, now: Moment) {
  if saved.is_active(now) { return }
  fail calls.invalid(if saved.phase(now) is :canceled { was_canceled } else { has_passed })
}

const was_confirmed = "This outing has already been confirmed."
const was_canceled = "This outing has been canceled."
const has_passed = "This outing's time has passed."
