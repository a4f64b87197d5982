// Keeps one person from being booked on two outings that clash. Being booked withdraws their offers
// on the others, and they can't make new ones, so a confirmation never has to turn anyone away.
// Nor can an outing be moved to a time at which it would clash for someone.
import ../share/plan { least_gap, Terms }
import ./grouping
import ./state { are_close, is_booked, needs_both, Outing, State }

// Returns the outings that clash with one on these terms, which may include itself, soonest first.
fn around(db: State, terms: Terms) -> List<(Text, Outing)> {
  claim every (id, outing) in result {
    db.outings.row(id) == outing and are_close(terms, outing.terms)
  }

  claim every id: Text {
    if db.outings.row(id) is some(outing) and are_close(terms, outing.terms) {
      any row in result { row.0 == id }
    }
  }

  leaves = terms.departure()
  near = db.outings.all_by(it => it.departure).from(leaves - least_gap).through(leaves + least_gap)
  near.to_list().filter(((_, outing)) => outing.terms.clashes_with(terms))
}

// Returns the bookings that keep this person from offering on an outing with these terms.
pub fn bookings(db: State, person_id: Str, terms: Terms) -> List<(Text, Outing)> {
  claim result.is_empty() == not has_booking(db, person_id, terms)
  claim every (id, outing) in result {
    db.outings.row(id) == outing and are_close(terms, outing.terms) and is_booked(outing, person_id)
  }

  around(db, terms).filter(((_, outing)) => outing.has_booking_for(person_id))
}

pub spec fn has_booking(db: State, person_id: Str, terms: Terms) -> Bool {
  any id: Text {
    db.outings.row(id) is some(outing)
      and are_close(terms, outing.terms)
      and is_booked(outing, person_id)
  }
}

// Returns the ids of the outings that clash with one on these terms, and still take offers.
pub fn ids_still_taking_offers(db: State, terms: Terms, now: Moment) -> List<Text> {
  claim every id: Text {
    result.has(id) == clashes_and_takes_offers(db, terms, now, id)
  }

  around(db, terms).filter(((_, outing)) => outing.takes_offers(now)).map(row => row.0)
}

pub spec fn clashes_and_takes_offers(db: State, terms: Terms, now: Moment, id: Str) -> Bool {
  db.outings.row(id) is some(outing) and outing.takes_offers(now) and are_close(terms, outing.terms)
}

// Whether moving an outing to these terms would give anyone a clash that they don't have now.
pub fn move_adds_a_clash(db: State, now: Moment, id: Str, saved: Outing, terms: Terms) -> Bool {
  proved require db.outings.row(id) == saved
  claim result == would_gain_clash(db, now, id, terms)

  // This passes over the outing itself too, as it clashes with its own time.
  around(db, terms).any(((other_id, other)) => {
    not other.terms.clashes_with(saved.terms)
      and (books_anyone_from(db, now, saved, other_id, other)
        or books_anyone_from(db, now, other, id, saved))
  })
}

// Whether anyone who is booked on `first` is booked or still offering on `second`.
fn books_anyone_from(
  db: State,
  now: Moment,
  first: Outing,
  second_id: Str,
  second: Outing,
) -> Bool {
  group = first.confirmed else return false
  first.cancellation is none
    and group.riders.any(rider => db.is_booked_or_offering(second_id, second, rider, now))
}

pub spec fn would_gain_clash(db: State, now: Moment, id: Str, terms: Terms) -> Bool {
  saved = db.outings.row(id) else return false
  any other_id: Text {
    db.outings.row(other_id) is some(other)
      and are_close(terms, other.terms)
      and not are_close(saved.terms, other.terms)
      and any person: Text { needs_both(db, now, person, id, other_id) }
  }
}

// Whether they have an offer on this outing, and aren't one of its riders.
pub fn has_non_rider_offer(db: State, outing_id: Str, person_id: Str) -> Bool {
  db.offers.has((outing_id, person_id)) and db.outings.get(outing_id)?.has_rider(person_id) != true
}

// The claims use this, so that they don't share a mistake with `has_non_rider_offer`.
pub spec fn is_non_rider_offer(db: State, outing_id: Str, person_id: Str) -> Bool {
  db.offers.row((outing_id, person_id)) is not none and not db.has_rider(outing_id, person_id)
}

// Withdraws these people's offers on these outings, apart from those on which they're riders.
pub fn withdraw_offers(edit db: State, person_ids: [Text], outing_ids: [Text]) {
  proved require grouping.are_distinct(person_ids)
  claim identical(db, State { ..old db, offers: db.offers })
  claim every key: (Text, Text) {
    if outing_ids.has(key.0) and person_ids.has(key.1) and not db.has_rider(key.0, key.1) {
      db.offers.row(key) is none
    } else {
      identical(db.offers.row(key), (old db).offers.row(key))
    }
  }

  // privacy.stet needs the counts, which a proof can't work out from the rows.
  claim every id: Text {
    db.offers.count_in(:under(id))
      == (old db).offers.count_in(:under(id))
        - if outing_ids.has(id) { non_rider_offer_count(old db, id, person_ids) } else { 0 }
  }

  for done, outing_id in outing_ids {
    invariant every key: (Text, Text) {
      if outing_ids[..done].has(key.0)
          and person_ids.has(key.1)
          and not db.has_rider(key.0, key.1) {
        db.offers.row(key) is none
      } else {
        identical(db.offers.row(key), (old db).offers.row(key))
      }
    }

    spec start = db
    proof count_same(
      person_ids,
      person => is_non_rider_offer(start, outing_id, person),
      person => not outing_ids[..done].has(outing_id)
        and is_non_rider_offer(old db, outing_id, person),
    )
    outing = db.outings.get(outing_id)
    for at, person_id in person_ids {
      invariant every id: Text {
        db.offers.count_in(:under(id))
          == start.offers.count_in(:under(id))
            - if id == outing_id { non_rider_offer_count(start, id, person_ids[..at]) } else { 0 }
      }

      if outing?.has_rider(person_id) != true { db.offers.remove((outing_id, person_id)) }
    }
  }
}

// How many of these people have an offer on this outing, and aren't its riders.
pub spec fn non_rider_offer_count(db: State, outing_id: Str, person_ids: [Text]) -> Int {
  person_ids.count(person => is_non_rider_offer(db, outing_id, person))
}

// The counts are the same in two States if each of these people has the same offers in both.
pub proof fn same_non_rider_offer_counts(a: State, b: State, person_ids: [Text]) {
  require identical(a.outings, b.outings)
  require every key: (Text, Text) {
    if person_ids.has(key.1) { (a.offers.row(key) is none) == (b.offers.row(key) is none) }
  }

  claim every id: Text {
    non_rider_offer_count(a, id, person_ids) == non_rider_offer_count(b, id, person_ids)
  } by {
    count_same(
      person_ids,
      person => is_non_rider_offer(a, id, person),
      person => is_non_rider_offer(b, id, person),
    )
  }
}
