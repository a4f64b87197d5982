// The rules that every change to the saved data has to follow, whichever mutation, job or sign-up
// made it. `rules` lists them under the headings of the sections below, and each `proved require`
// has `stet prove` show that no change can break one. Those with a name are also tested at every
// change, which isn't saved if one is broken, and state.tests breaks each of them on purpose. The
// rest are only proved.
part of state

pub State is saved_state.Stored {
  keeps_members = true
  keeps_jobs = true
  staff_role = Role.admin.rank()  // An export that takes `Staff` is only for admins.

  fn rules(before: State, after: State, edit tx: Tx) {
    // A new table won't compile until it's listed here, as a reminder to give it a rule.
    State { names: _, outings: _, offers: _, payments: _, releases: _ } = after

    // ### Who changes an outing

    guided = tx.keeps_rule(
      "only its guide changes an outing, but an admin can cancel it",
      outings_are_own(before, after, tx),
    )
    proved require guided

    // ### Groups

    fair = tx.keeps_rule(
      "a confirmed group fits, and can afford its equal share",
      groups_are_fair(before, after),
    )
    proved require fair

    best = tx.keeps_rule(
      "a confirmed group is the largest, has nobody twice, and favors earlier offers",
      groups_are_best(before, after),
    )
    proved require best

    in_time = tx.keeps_rule(
      "an outing is only confirmed while it's open",
      confirmations_are_in_time(before, after, tx),
    )
    proved require in_time

    settled = tx.keeps_rule(
      "a confirmed group only changes while it has standby",
      groups_stay(before, after, tx),
    )
    proved require settled

    safe = tx.keeps_rule(
      "a rider's share never rises, and they only leave if they asked to",
      bookings_stay(before, after),
    )
    proved require safe

    // ### Leaving

    recorded = tx.keeps_rule(
      "a release is only recorded as a rider leaves, and is never removed",
      releases_are_real(before, after),
    )
    proved require recorded

    asked = tx.keeps_rule(
      "only a rider makes or takes back their own request to leave, while there's standby",
      requests_are_own(before, after, tx),
    )
    proved require asked

    // ### Edits, moves and cancellations

    fixed = tx.keeps_rule(
      "an outing's day, cost and places don't change while it has an offer",
      terms_stay(before, after),
    )
    proved require fixed

    ahead = tx.keeps_rule(
      "an outing is only moved before it's due to leave, and to a time that's still to come",
      moves_are_in_time(before, after, tx),
    )
    proved require ahead

    harmless = tx.keeps_rule(
      "a move changes no booking, share or request to leave",
      moves_keep_bookings(before, after),
    )
    proved require harmless

    final = tx.keeps_rule("a canceled outing never changes", cancellations_stay(before, after))
    proved require final

    // ### Offers

    own = tx.keeps_rule(
      "nobody offers for someone else, or on their own outing",
      offers_are_own(before, after, tx),
    )
    proved require own

    open = tx.keeps_rule(
      "offers only change while they're open or on standby",
      offers_are_open(before, after, tx),
    )
    proved require open

    in_line = tx.keeps_rule(
      "an offer keeps its place in line, unless it's raised to the lowest share",
      turns_stay(before, after),
    )
    proved require in_line

    last = tx.keeps_rule(
      "a new offer joins the end of the line, as does one that's raised to the lowest share",
      new_turns_are_last(before, after),
    )
    proved require last

    // ### Payments and names

    due = tx.keeps_rule(
      "only its guide records an outing's money, and only as a rider's share",
      payments_are_due(before, after, tx),
    )
    proved require due

    named =
      tx.keeps_rule("only an admin can set someone else's name", names_are_own(before, after, tx))
    proved require named

    // ### Rules that are only proved

    // Each of these is a spec function over whole tables, and not just the rows that changed, so it
    // can't be run. The `if` lets state.tests make its bad changes. The server never skips a proof,
    // as package.stet sees to.
    if not tx.skips_proof {
      // Groups. `invariants` also tests that each outing that's saved is sound.
      proved require outings_stay_sound(before, after)
      proved require riders_stay_within_limits(before, after)

      // Offers. `invariants` tests that there are no ties to begin with.
      proved require if before.has_no_ties() { after.has_no_ties() }

      // Clashes. One that an earlier release saved may stay, but no change makes one.
      proved require makes_no_clash(before, after, tx.now)

      // Payments.
      proved require only_guides_record_money(before, after, tx)
    }
  }

  // A new release starts by running this from an empty `before`, to test the rows that it finds.
  fn invariants(before: State, after: State, edit checks: saved_state.Checks) {
    checks.guard_rule("no two offers share a turn", before.offers.size() > 0 or turns_differ(after))
    checks.guard_rule(
      "an outing with standby has a fair group, and requests only from its riders",
      after.outings.all_changes(before.outings, (_, _, outing) => outing?.is_sound() != false),
    )
  }
}

fn is_admin(tx: Tx) -> Bool { tx.role >= Role.admin.rank() }

// ## Who changes an outing

fn outings_are_own(before: State, after: State, tx: Tx) -> Bool {
  after.outings.all_changes(before.outings, (_, old_outing, new_outing) => {
    outing = new_outing else return false
    is_own = outing.guide_id == tx.user_id
    previous = old_outing else return is_own and tx.role >= Role.guide.rank()
    is_only_canceled = outing == Outing { ..previous, cancellation: outing.cancellation }
    is_only_requests = outing == Outing { ..previous, leaving: outing.leaving }
    outing.guide_id == previous.guide_id
      and (is_own or is_only_requests or (is_only_canceled and is_admin(tx)))
  })
}

// ## Groups

fn groups_are_fair(before: State, after: State) -> Bool {
  after.outings.all_changes(before.outings, (id, old_outing, new_outing) => {
    outing = new_outing else return true
    group = outing.confirmed else return true
    old_outing?.confirmed == group
      or (covers_cost(group, outing.terms) and group.riders.all(rider => {
        old_outing?.has_rider(rider) == true
          or (after.offers.get((id, rider)) is some(offer) and limit_of(offer) >= group.share)
      }))
  })
}

// Whether the group fits, and its share is the cost divided among them, rounded up.
fn covers_cost(group: Group, terms: Terms) -> Bool {
  size = group.riders.size
  1 <= size <= terms.places and (group.share - 1) * size < terms.cost <= group.share * size
}

// This judges a group by the saved offers, and shares no code with grouping.stet, which found it.
// The offers on this outing are the same in `after`, since none changes as it's confirmed.
fn groups_are_best(before: State, after: State) -> Bool {
  after.outings.all_changes(before.outings, (id, old_outing, new_outing) => {
    outing = new_outing else return true
    group = outing.confirmed else return true
    old_outing?.confirmed is not none
      or (has_nobody_twice(group.riders)
        and is_largest(before, id, group, outing.terms)
        and skips_nobody(before, id, group, outing.terms))
  })
}

fn has_nobody_twice(riders: [Text]) -> Bool {
  claim result == grouping.are_distinct(riders)

  for at, rider in riders {
    if riders[..at].has(rider) { return false }
  }

  true
}

fn is_largest(db: State, outing_id: Str, group: Group, terms: Terms) -> Bool {
  claim result == every size in 1..=terms.places {
    size <= group.riders.size or limits.able_count(db, outing_id, terms.cost, size) < size
  }

  offers = limits.non_rider_offers(db, outing_id)
  for size in group.riders.size + 1..=terms.places {
    if offers.count(row => limit_of(row.1) * size >= terms.cost) >= size { return false }
  }

  true
}

// Whether anyone who can afford the share, but isn't in the group, is behind a full vehicle.
fn skips_nobody(db: State, outing_id: Str, group: Group, terms: Terms) -> Bool {
  claim result == every other: Text {
    if limits.is_left_behind(db, outing_id, group, other) {
      group.riders.size == terms.places and limits.are_ahead_of(db, outing_id, group.riders, other)
    }
  }

  limits.non_rider_offers(db, outing_id).all(((key, offer)) => {
    limit_of(offer) < group.share
      or group.riders.has(key.1)
      or (group.riders.size == terms.places and group.riders.all(rider => {
        db.offers.get((outing_id, rider)) is some(riders_offer) and riders_offer.turn <= offer.turn
      }))
  })
}

fn confirmations_are_in_time(before: State, after: State, tx: Tx) -> Bool {
  after.outings.all_changes(before.outings, (_, old_outing, new_outing) => {
    is_confirming = old_outing?.confirmed is none and new_outing?.confirmed is not none
    not is_confirming or old_outing?.phase(tx.now) == :open
  })
}

fn groups_stay(before: State, after: State, tx: Tx) -> Bool {
  after.outings.all_changes(before.outings, (_, old_outing, new_outing) => {
    previous = old_outing else return true
    outing = new_outing else return previous.confirmed is none
    previous.confirmed is none
      or (outing.terms.differs_only_in_time(previous.terms)
        and outing.has_standby == previous.has_standby
        and (outing.confirmed == previous.confirmed or previous.takes_offers(tx.now)))
  })
}

fn bookings_stay(before: State, after: State) -> Bool {
  after.outings.all_changes(before.outings, (_, old_outing, new_outing) => {
    previous = old_outing else return true
    was = previous.confirmed else return true
    group = new_outing?.confirmed else return false
    group.share <= was.share
      and was.riders.all(rider => group.riders.has(rider) or previous.leaving.has(rider))
  })
}

// What a proposal takes for granted about the outing that it changes.
pub fn Outing.is_sound(self) -> Bool {
  if not @has_standby { return @leaving.is_empty() }
  group = @confirmed else return false
  covers_cost(group, @terms)
    and has_nobody_twice(group.riders)
    and has_nobody_twice(@leaving)
    and @leaving.all(rider => group.riders.has(rider))
}

spec fn outings_stay_sound(before: State, after: State) -> Bool {
  every id: Text {
    before.outings.row(id)?.is_sound() == false or after.outings.row(id)?.is_sound() != false
  }
}

// No change puts a rider's share above their limit, whether it books them or they already were.
spec fn riders_stay_within_limits(before: State, after: State) -> Bool {
  every id: Text {
    every person: Text {
      if is_within_limit(before, id, person) { is_within_limit(after, id, person) }
    }
  }
}

spec fn is_within_limit(db: State, outing_id: Str, person: Str) -> Bool {
  group = db.outings.row(outing_id)?.confirmed else return true
  not group.riders.has(person)
    or (db.offers.row((outing_id, person)) is some(offer) and limit_of(offer) >= group.share)
}

// ## Leaving

fn releases_are_real(before: State, after: State) -> Bool {
  after.releases.all_changes(before.releases, ((person_id, outing_id), _, released_at) => {
    released_at is not none and takes_out_of_group(before, after, outing_id, person_id)
  })
}

// Whether this change takes the person out of this outing's group.
fn takes_out_of_group(before: State, after: State, outing_id: Str, person_id: Str) -> Bool {
  before.outings.get(outing_id)?.has_rider(person_id) == true
    and after.outings.get(outing_id)?.has_rider(person_id) == false
}

// Everyone else's requests stay as they were, in order, for as long as they're booked.
fn requests_are_own(before: State, after: State, tx: Tx) -> Bool {
  after.outings.all_changes(before.outings, (_, old_outing, new_outing) => {
    outing = new_outing else return true
    previous = old_outing else return outing.leaving.is_empty()
    if outing.leaving == previous.leaving { return true }
    others = previous.leaving.filter(rider => rider != tx.user_id)
    previous.takes_offers(tx.now)
      and (outing.leaving == others
        or earliest_were_replaced(previous, outing)
        or (outing.leaving == previous.leaving + [tx.user_id] and outing.has_rider(tx.user_id)))
  })
}

fn earliest_were_replaced(previous: Outing, outing: Outing) -> Bool {
  replaced = previous.leaving.size - outing.leaving.size
  replaced > 0
    and outing.leaving == previous.leaving[replaced..]
    and previous.leaving[..replaced].all(rider => not outing.has_rider(rider))
}

// ## Edits, moves and cancellations

fn terms_stay(before: State, after: State) -> Bool {
  after.outings.all_changes(before.outings, (id, old_outing, new_outing) => {
    previous = old_outing else return true
    new_outing?.terms.differs_only_in_time(previous.terms) == true
      or after.offers.count_under(id) == 0
  })
}

// So no move reopens what closed at departure.
fn moves_are_in_time(before: State, after: State, tx: Tx) -> Bool {
  after.outings.all_changes(before.outings, (_, old_outing, new_outing) => {
    (some(previous), some(outing)) = (old_outing, new_outing) else return true
    outing.terms == previous.terms
      or (tx.now < previous.terms.departure() and tx.now < outing.terms.departure())
  })
}

// `only_guides_record_money` keeps the payments too.
fn moves_keep_bookings(before: State, after: State) -> Bool {
  after.outings.all_changes(before.outings, (_, old_outing, new_outing) => {
    (some(previous), some(outing)) = (old_outing, new_outing) else return true
    outing.terms == previous.terms
      or (outing.confirmed == previous.confirmed and outing.leaving == previous.leaving)
  })
}

fn cancellations_stay(before: State, after: State) -> Bool {
  after.outings.all_old_rows(before.outings, outing => outing.cancellation is none)
}

// ## Offers

// An admin may remove an offer, since they withdraw those of anyone whom they disable. So may a
// guide who is booking its owner on an outing that clashes, or is replacing them at their request.
fn offers_are_own(before: State, after: State, tx: Tx) -> Bool {
  after.offers.all_changes(before.offers, (key, _, new_offer) => {
    (outing_id, person_id) = key
    offer = new_offer
      else return person_id == tx.user_id
        or is_admin(tx)
        or takes_out_of_group(before, after, outing_id, person_id)
        or books_a_clash(before, after, outing_id, person_id)

    person_id == tx.user_id
      and offer.limit.owner == tx.user_id
      and after.outings.get(outing_id)?.guide_id != tx.user_id
  })
}

// Whether this change books the person on an outing that clashes with this one.
fn books_a_clash(before: State, after: State, outing_id: Str, person_id: Str) -> Bool {
  terms = after.outings.get(outing_id)?.terms else return false
  not after.outings.all_changes(before.outings, (_, old_outing, new_outing) => {
    outing = new_outing else return true
    not (old_outing?.has_rider(person_id) != true
      and outing.has_rider(person_id)
      and outing.terms.clashes_with(terms))
  })
}

fn offers_are_open(before: State, after: State, tx: Tx) -> Bool {
  after.offers.all_changes(before.offers, ((outing_id, person_id), _, _) => {
    after.outings.get(outing_id) is some(outing)
      and outing.is_open_to(person_id, tx.now)
      and (outing.confirmed is none or before.outings.get(outing_id)?.confirmed is not none)
  })
}

fn turns_stay(before: State, after: State) -> Bool {
  after.offers.all_changes(before.offers, (key, old_offer, new_offer) => {
    offer = new_offer else return true
    old_offer?.turn == offer.turn or joins_the_line(after, key.0, old_offer, offer)
  })
}

fn new_turns_are_last(before: State, after: State) -> Bool {
  after.offers.all_changes(before.offers, (key, old_offer, new_offer) => {
    offer = new_offer else return true
    not joins_the_line(after, key.0, old_offer, offer) or is_behind_the_rest(after, key, offer.turn)
  })
}

// Whether the offer is new, or has just been raised to cover the share of a full vehicle.
fn joins_the_line(db: State, outing_id: Str, old_offer: Offer?, offer: Offer) -> Bool {
  earlier = old_offer else return true
  terms = db.outings.get(outing_id)?.terms else return false
  limit_of(earlier) * terms.places < terms.cost <= limit_of(offer) * terms.places
}

fn is_behind_the_rest(db: State, key: (Text, Text), turn: Str) -> Bool {
  claim result == every other: (Text, Text) {
    if other.0 == key.0 and other != key and db.offers.row(other) is some(offer) {
      offer.turn < turn
    }
  }

  offers_on(db, key.0).all(row => row.0 == key or row.1.turn < turn)
}

fn turns_differ(db: State) -> Bool {
  claim if result { db.has_no_ties() }

  keys = db.offers.all().keys()
  prove every key: (Text, Text) { db.offers.row(key) is none or keys.has(key) }
  keys.all(key => has_own_turn(db, key))
}

fn has_own_turn(db: State, key: (Text, Text)) -> Bool {
  claim result == every other: (Text, Text) {
    if other.0 == key.0 and other != key and db.offers.row(other) is some(offer) {
      db.offers.row(key)?.turn != offer.turn
    }
  }

  turn = db.offers.get(key)?.turn
  offers_on(db, key.0).all(row => row.0 == key or turn != row.1.turn)
}

// Of any two offers on an outing, one is the earlier.
pub spec fn State.has_no_ties(self) -> Bool {
  every a: (Text, Text) {
    every b: (Text, Text) {
      if a.0 == b.0 and @offers.row(a) is some(first) and @offers.row(b) is some(second) {
        a == b or first.turn != second.turn
      }
    }
  }
}

fn offers_on(db: State, outing_id: Str) -> List<((Text, Text), Offer)> {
  db.offers.all().under(outing_id).to_list()
}

// ## Clashes

// A new outing is left out, since the rules above give it neither an offer nor a group.
spec fn makes_no_clash(before: State, after: State, now: Moment) -> Bool {
  every person: Text {
    every a: Text {
      every b: Text {
        if before.outings.row(a) is not none
            and before.outings.row(b) is not none
            and has_clash(after, now, person, a, b) {
          has_clash(before, now, person, a, b)
        }
      }
    }
  }
}

// Whether they're booked on one of two outings that leave less than 3 hours apart, and are booked
// on the other too, or still could be.
spec fn has_clash(db: State, now: Moment, person: Str, a: Str, b: Str) -> Bool {
  (some(first), some(second)) = (db.outings.row(a), db.outings.row(b)) else return false
  a != b and are_close(first.terms, second.terms) and needs_both(db, now, person, a, b)
}

// Whether they're booked on one of two outings, and are booked on the other too, or still could be.
pub spec fn needs_both(db: State, now: Moment, person: Str, a: Str, b: Str) -> Bool {
  (some(first), some(second)) = (db.outings.row(a), db.outings.row(b)) else return false
  (is_booked(first, person) or is_booked(second, person))
    and (is_booked(first, person) or has_open_offer(db, now, person, a))
    and (is_booked(second, person) or has_open_offer(db, now, person, b))
}

pub spec fn are_close(a: Terms, b: Terms) -> Bool {
  a.departure() - b.departure() < 3h and b.departure() - a.departure() < 3h
}

spec fn has_open_offer(db: State, now: Moment, person: Str, outing_id: Str) -> Bool {
  db.offers.row((outing_id, person)) is not none
    and db.outings.row(outing_id)?.takes_offers(now) == true
}

// ## Payments and names

fn payments_are_due(before: State, after: State, tx: Tx) -> Bool {
  after.payments.all_changes(before.payments, ((outing_id, person_id), _, new_payment) => {
    outing = after.outings.get(outing_id) else return false
    payment = new_payment else return outing.guide_id == tx.user_id
    outing.guide_id == tx.user_id
      and outing.has_rider(person_id)
      and payment.amount == outing.confirmed?.share
  })
}

// A change to an outing leaves every payment alone, and nobody but its guide touches one.
spec fn only_guides_record_money(before: State, after: State, tx: Tx) -> Bool {
  every key: (Text, Text) {
    if after.payments.row(key) != before.payments.row(key) {
      before.outings.row(key.0)?.guide_id == tx.user_id
        and after.outings.row(key.0) == before.outings.row(key.0)
    }
  }
}

fn names_are_own(before: State, after: State, tx: Tx) -> Bool {
  is_admin(tx)
    or after.names.all_changes(before.names, (member_id, _, _) => member_id == tx.user_id)
}
