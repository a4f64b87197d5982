// What a photographer does with an outing.
part keeping_places

import calls { Edit, Seen }
import server/backend { Tx, User }
import server/private_rows { Private }
import ../share/money { share_of, Shillings }
import ../share/plan { Terms }
import ./access
import ./clashes
import ./grouping { Room }
import ./limits
import ./state { Offer, State }

// Makes an offer, or changes its limit. An Edit keeps a request that arrives late from undoing a
// newer one, and `terms` keeps anyone from offering on a day or a cost that they haven't seen.
export mutation set_limit(
  user: User,
  edit db: State,
  edit tx: Tx,
  outing_id: Text,
  terms: Seen<Terms>,
  change: Edit<Shillings?>,
) -> Shillings? {
  require user.id == tx.user_id  // The server sees to this, but a proof doesn't know it.

  // An offer is accepted just when it's allowed, and was made from a screen that's up to date.
  claim every was: Shillings? {
    every asked: Shillings? {
      if identical(change, Edit.of(was, asked)) {
        succeeds
          == (may_offer(old db, tx, outing_id)
            and (old db).outings.row(outing_id)?.terms == terms.value
            and not clashes.has_booking(old db, tx.user_id, terms.value)
            and limits.own_limit(old db, user, outing_id) == was
            and asked is not none)
      }
    }
  }

  // The limit is the one that was typed.
  claim every was: Shillings? {
    every asked: Shillings? {
      if succeeds and identical(change, Edit.of(was, asked)) { result == asked }
    }
  }

  // It's saved as the caller's own, and no other offer changes.
  claim if succeeds {
    db.offers.row((outing_id, tx.user_id)) is some(offer)
      and offer.limit.owner == tx.user_id
      and result == limits.limit_of(offer)
      and only_offer_changed(old db, db, (outing_id, tx.user_id))
  }

  // A new offer goes behind all the others, and so does one that's raised to cover the share of a
  // full vehicle. Any other change keeps its turn.
  claim if succeeds and db.offers.row((outing_id, tx.user_id)) is some(offer) {
    if (old db).offers.row((outing_id, tx.user_id)) is some(earlier)
        and (holds_place(terms.value, earlier) or not holds_place(terms.value, offer)) {
      offer.turn == earlier.turn
    } else {
      is_last(old db, outing_id, offer.turn)
    }
  }

  // Nobody who would go loses their place to a new offer or a raised limit.
  claim if succeeds and (old db).has_no_ties() and result is some(saved_limit) {
    is_lowered = (old db).offers.row((outing_id, tx.user_id)) is some(earlier)
      and saved_limit < limits.limit_of(earlier)
    is_lowered or all_still_go(old db, db, outing_id)
  }

  outing = access.outing_to_offer_on(db, tx, outing_id)
  access.check_is_free_for(db, tx, outing)
  terms.check_unchanged(
    outing.terms,
    message: "The guide has changed the day, time, cost or places. Check them, and offer again.",
  )
  had = limits.own_limit(db, user, outing_id)
  limit = change.over(had) else fail calls.invalid("Enter the most that you would pay.")

  // A limit below the lowest share holds no place, or raising it later could push a rider out.
  key = (outing_id, tx.user_id)
  lowest = share_of(outing.terms.cost, outing.terms.places)
  var kept_turn = db.offers.get(key)?.turn
  if kept_turn is not none {
    previous = had else panic("whoever made an offer can read its limit")
    if previous < lowest <= limit { kept_turn = none }
  }

  turn = kept_turn else last_turn(db, outing_id, tx.new_id())
  db.offers.put(key, Offer { turn, limit: Private(tx.user_id, limit) })
  prove if (old db).has_no_ties()
      and is_offer_or_raise(old db, db, outing_id, tx.user_id, outing.terms) {
    all_still_go(old db, db, outing_id)
  } by {
    nobody_is_displaced(old db, db, outing_id, tx.user_id, outing.terms)
  }

  limit
}

// Returns a turn that's behind every offer on the outing. The store says that a new id always is,
// but a proof can't know that, so the line's order doesn't rest on it.
pub fn last_turn(db: State, outing_id: Str, new_id: Text) -> Text {
  claim is_last(db, outing_id, result)

  latest = latest_turn(db, outing_id)
  if latest < new_id { new_id } else { latest + "0" }
}

// Returns "" if the outing has no offers.
pub fn latest_turn(db: State, outing_id: Str) -> Text {
  claim every other: Text { limits.turn_of(db, outing_id, other) <= result }
  claim result == "" or any other: Text { limits.turn_of(db, outing_id, other) == result }

  rows = db.offers.all().under(outing_id).to_list()
  latest = rows.max_by(((_, offer)) => offer.turn[..]) else return ""
  prove limits.turn_of(db, outing_id, latest.0.1) == latest.1.turn
  latest.1.turn
}

export mutation withdraw(
  user: User,
  edit db: State,
  edit tx: Tx,
  outing_id: Text,
  seen: Seen<Shillings?>,
) {
  spec had = limits.own_limit(old db, user, outing_id)
  claim succeeds == (may_offer(old db, tx, outing_id) and (had is none or had == seen.value))
  claim if succeeds and had is not none {
    db.offers.row((outing_id, tx.user_id)) is none
      and only_offer_changed(old db, db, (outing_id, tx.user_id))
  }

  _ = access.outing_to_offer_on(db, tx, outing_id)
  limit = limits.own_limit(db, user, outing_id) else return
  seen.check_unchanged(
    limit,
    message: "Your limit has changed since you saw it, so it wasn't withdrawn.",
  )
  db.offers.remove((outing_id, tx.user_id))
}

spec fn holds_place(terms: Terms, offer: Offer) -> Bool {
  limits.limit_of(offer) * terms.places >= terms.cost
}

spec fn is_last(db: State, outing_id: Str, turn: Str) -> Bool {
  every key: (Text, Text) {
    if key.0 == outing_id and db.offers.row(key) is some(offer) { offer.turn < turn }
  }
}

spec fn all_still_go(before: State, after: State, outing_id: Str) -> Bool {
  if limits.current_group(before, outing_id) returns some(group)
      and limits.current_group(after, outing_id) returns next {
    every rider in group.riders { next?.riders.has(rider) == true }
  }
}

spec fn may_offer(db: State, tx: Tx, outing_id: Str) -> Bool {
  db.outings.row(outing_id) is some(outing)
    and outing.guide_id != tx.user_id
    and outing.takes_offers(tx.now)
    and not outing.has_rider(tx.user_id)
}

spec fn only_offer_changed(before: State, after: State, key: (Text, Text)) -> Bool {
  after.offers.differs_only_at(before.offers, key)
    and identical(after, State { ..before, offers: after.offers })
}

// Withdraws each of someone's offers that's still open or on standby.
pub fn withdraw_all(edit db: State, photographer_id: Text, now: Moment) {
  claim open_offers_went(old db, db, photographer_id, now)

  keys = db.offers.all_with_key(it => it.photographer, photographer_id).keys()
  for done, key in keys {
    invariant every other: (Text, Text) {
      if keys[..done].has(other) and db.outings.row(other.0)?.is_open_to(other.1, now) == true {
        db.offers.row(other) is none
      } else {
        identical(db.offers.row(other), (old db).offers.row(other))
      }
    }

    if db.outings.get(key.0)?.is_open_to(key.1, now) == true { db.offers.remove(key) }
  }
}

// All of this person's open and standby offers are gone, and every other offer is as it was.
pub spec fn open_offers_went(before: State, after: State, person_id: Str, now: Moment) -> Bool {
  every key: (Text, Text) {
    if key.1 == person_id and before.outings.row(key.0)?.is_open_to(key.1, now) == true {
      after.offers.row(key) is none
    } else {
      identical(after.offers.row(key), before.offers.row(key))
    }
  }
}
