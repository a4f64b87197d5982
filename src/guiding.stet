// What a guide does with an outing.
import calls { Edit, Seen }
import server/backend { Tx }
import ../share/plan { Plan, Reason, Terms }
import ./access
import ./clashes
import ./grouping { Group }
import ./limits
import ./news
import ./proposals { Proposal }
import ./roles { Role }
import ./state { only_outing_changed, Outing, Phase, State }

// Returns the new outing's id.
export mutation post(edit db: State, edit tx: Tx, plan: Plan) -> Text {
  claim succeeds == (tx.role >= Role.guide.rank() and tx.now < plan.terms.departure())
  claim if succeeds {
    only_outing_changed(old db, db, result, Outing {
      guide_id: tx.user_id,
      description: plan.description,
      terms: plan.terms,
    })
  }

  access.check_may_post(tx)
  check_is_ahead(plan.terms, tx.now)
  id = tx.new_id()
  db.outings.insert(id, Outing {
    guide_id: tx.user_id,
    description: plan.description,
    terms: plan.terms,
  })

  id
}

export mutation update(edit db: State, edit tx: Tx, id: Text, change: Edit<Plan>) -> Plan {
  // An edit is accepted just when it's allowed, and was made from a form that's up to date.
  claim every was: Plan {
    every typed: Plan {
      if identical(change, Edit.of(was, typed)) { succeeds == may_edit(old db, tx, id, was, typed) }
    }
  }

  // The result is all that was typed, and the next claim says that it's what is saved.
  claim every was: Plan {
    every typed: Plan {
      if succeeds and identical(change, Edit.of(was, typed)) { result == typed }
    }
  }

  claim if succeeds {
    (old db).outings.row(id) is some(outing)
      and outing.is_active(tx.now)
      and (result.terms == outing.terms or tx.now < result.terms.departure())
      and only_outing_changed(old db, db, id, Outing {
        ..outing,
        description: result.description,
        terms: result.terms,
      })
  }

  // If a confirmed outing's meeting point changes, its riders are told. If any outing's time does,
  // those who are booked or still offering are, with the time that it had. No other edit tells
  // anyone.
  claim if succeeds and (old db).outings.row(id) is some(outing) {
    has_new_point = outing.confirmed is not none
      and result.description.meeting_point != outing.description.meeting_point
    has_new_time = result.terms.leaves_at != outing.terms.leaves_at
    news.tell.calls.size == Int(has_new_point)
      and news.tell_of_move.calls.size == Int(has_new_time)
      and (if has_new_point and outing.confirmed is some(group) {
        news.tell(_, :meeting_point_changed, id, group.riders) called
      })
      and (if has_new_time {
        news.tell_of_move(
          _,
          id,
          booked_or_offering(old db, tx.now, id, outing),
          outing.terms.leaves_at,
        ) called
      })
  }

  claim if fails { news.tell never called and news.tell_of_move never called }
  claim news.tell_of_booking never called

  saved = access.own_outing(db, tx, id)
  access.check_is_active(saved, tx.now)
  plan = change.over(Plan { description: saved.description, terms: saved.terms })
  if plan.terms != saved.terms { check_new_terms(db, tx.now, id, saved, plan.terms) }
  if plan.terms.leaves_at != saved.terms.leaves_at {
    told = booked_or_offering(db, tx.now, id, saved)
    news.tell_of_move(edit tx, id, told, saved.terms.leaves_at)
  }

  db.outings.put(id, Outing { ..saved, description: plan.description, terms: plan.terms })
  if saved.confirmed is some(group)
      and plan.description.meeting_point != saved.description.meeting_point {
    news.tell(edit tx, :meeting_point_changed, id, group.riders)
  }

  plan
}

fn check_new_terms(db: State, now: Moment, id: Str, saved: Outing, terms: Terms) {
  proved require db.outings.row(id) == saved

  access.check_can_move(saved, now)
  if terms.differs_only_in_time(saved.terms) {
    if terms.departure() <= now {
      fail calls.invalid("Choose a time that's still to come.", field: "terms.leaves_at")
    }

    access.check_move_makes_no_clash(db, now, id, saved, terms)
  } else if saved.confirmed is not none or db.offers.count_under(id) > 0 {
    fail calls.invalid("Someone has made an offer, so the day, cost and places can't change.")
  } else {
    check_is_ahead(terms, now)
  }
}

const group_has_changed =
  "The group or its price has changed, so nothing was confirmed. Look it over, and try again."

// `seen` is the group and the share that were on the guide's screen.
export mutation confirm(edit db: State, edit tx: Tx, id: Text, seen: Seen<Group?>) {
  // It succeeds just when the guide of an open outing saw the best group for the offers as they
  // stand.
  claim succeeds
    == ((old db).outings.row(id) is some(saved)
      and saved.guide_id == tx.user_id
      and saved.phase(tx.now) is :open
      and seen.value is not none
      and seen.value == limits.current_group(old db, id))

  // What's saved is what they saw, and nothing else changes but offers.
  claim if succeeds and (old db).outings.row(id) is some(saved) {
    only_outing_changed(old db, State { ..db, offers: (old db).offers }, id, Outing {
      ..saved,
      confirmed: seen.value,
      has_standby: true,
    })
  }

  // The riders' open and standby offers that clash are gone, and every other offer is as it was.
  claim if succeeds and db.outings.row(id) is some(saved) {
    every key: (Text, Text) {
      if saved.has_rider(key.1)
          and clashes.clashes_and_takes_offers(db, saved.terms, tx.now, key.0)
          and not db.has_rider(key.0, key.1) {
        db.offers.row(key) is none
      } else {
        identical(db.offers.row(key), (old db).offers.row(key))
      }
    }
  }

  var outing = access.own_outing(db, tx, id)
  access.check_is_open(outing, tx.now)
  seen.check_unchanged(limits.current_group(db, id), message: group_has_changed)
  riders = seen.value?.riders else fail calls.invalid("No group can cover the cost yet.")
  (outing.confirmed, outing.has_standby) = (seen.value, true)
  db.outings.put(id, outing)
  news.tell(edit tx, :standby, id, offerers(db, id).filter(person => not riders.has(person)))
  finish_booking(edit db, edit tx, id, outing.terms, riders)
}

// `seen` is the proposal that was on the guide's screen.
export mutation confirm_proposal(edit db: State, edit tx: Tx, id: Text, seen: Seen<Proposal?>) {
  // It succeeds just when the guide saw the proposal as it stands.
  claim succeeds
    == ((old db).outings.row(id) is some(saved)
      and saved.guide_id == tx.user_id
      and seen.value is not none
      and seen.value == proposals.current(old db, tx.now, id, saved))

  // What's saved is what they saw, and no name or payment changes.
  claim if succeeds and (old db).outings.row(id) is some(saved) and seen.value is some(proposal) {
    rest = State { ..db, offers: (old db).offers, releases: (old db).releases }
    db.outings.row(id) is some(changed)
      and only_outing_changed(old db, rest, id, changed)
      and proposals.was_applied(saved, proposal, changed)
  }

  // Those who are replaced have no offer here, and the newcomers have none that clashes. Every
  // other offer is as it was.
  claim if succeeds and db.outings.row(id) is some(saved) and seen.value is some(proposal) {
    every key: (Text, Text) {
      if (key.0 == id and proposal.leaving.has(key.1))
          or (proposal.joining.has(key.1)
            and clashes.clashes_and_takes_offers(db, saved.terms, tx.now, key.0)
            and not db.has_rider(key.0, key.1)) {
        db.offers.row(key) is none
      } else {
        identical(db.offers.row(key), (old db).offers.row(key))
      }
    }
  }

  // privacy.stet needs the counts too.
  claim if succeeds and db.outings.row(id) is some(saved) and seen.value is some(proposal) {
    kept = State { ..old db, outings: db.outings }
    every other: Text {
      is_clashing = clashes.clashes_and_takes_offers(db, saved.terms, tx.now, other)
      of_leavers = clashes.non_rider_offer_count(kept, other, proposal.leaving)
      of_newcomers = clashes.non_rider_offer_count(kept, other, proposal.joining)
      (old db).offers.count_in(:under(other)) - db.offers.count_in(:under(other))
        == (if other == id { of_leavers } else { 0 }) + (if is_clashing { of_newcomers } else { 0 })
    }
  }

  saved = access.own_outing(db, tx, id)
  access.check_takes_offers(saved, tx.now)
  seen.check_unchanged(proposals.current(db, tx.now, id, saved), message: group_has_changed)
  proposal = seen.value else fail calls.invalid("Nobody on standby can join yet.")
  if not saved.is_sound() { panic("the store only holds sound outings") }
  db.outings.put(id, proposals.applied(saved, proposal))
  spec regrouped = db
  clashes.withdraw_offers(edit db, proposal.leaving, [id])
  proposals.record_releases(edit db.releases, id, proposal.leaving, tx.now)
  news.tell(edit tx, :replaced, id, proposal.leaving)
  if saved.confirmed?.share != proposal.share {
    news.tell(edit tx, :share_fell, id, proposals.staying(saved, proposal))
  }

  spec released = db
  finish_booking(edit db, edit tx, id, saved.terms, proposal.joining)

  // The rest is proof. The counts need to know that releasing riders took no newcomer's offer.
  proof clashes.same_non_rider_offer_counts(regrouped, released, proposal.joining)

  // The store's rules need to know whose bookings and offers are new.
  prove every person: Text {
    if db.has_rider(id, person) {
      identical(db.offers.row((id, person)), (old db).offers.row((id, person)))
        and ((old db).has_rider(id, person) or proposal.joining.has(person))
    }
  }

  prove every newcomer in proposal.joining {
    (old db).offers.row((id, newcomer)) is some(offer) and limits.limit_of(offer) >= proposal.share
  }
}

// Mails those who have just been saved as this outing's riders, and withdraws their offers that
// clash with it. Each mail names the offers that its reader loses, so it's queued before they go.
fn finish_booking(edit db: State, edit tx: Tx, id: Str, terms: Terms, newcomers: [Text]) {
  proved require grouping.are_distinct(newcomers)

  // privacy.stet needs to know how many offers go from each outing.
  claim every other: Text {
    is_clashing = clashes.clashes_and_takes_offers(db, terms, tx.now, other)
    (old db).offers.count_in(:under(other)) - db.offers.count_in(:under(other))
      == if is_clashing { clashes.non_rider_offer_count(old db, other, newcomers) } else { 0 }
  }

  clashing_ids = clashes.ids_still_taking_offers(db, terms, tx.now)
  for newcomer in newcomers {
    withdrawn = clashing_ids.filter(other => clashes.has_non_rider_offer(db, other, newcomer))
    news.tell_of_booking(edit tx, id, newcomer, withdrawn)
  }

  clashes.withdraw_offers(edit db, newcomers, clashing_ids)
}

export mutation cancel(edit db: State, edit tx: Tx, id: Text, seen: Seen<Phase>, reason: Reason) {
  claim succeeds
    == ((old db).outings.row(id) is some(outing)
      and (outing.guide_id == tx.user_id or tx.role >= Role.admin.rank())
      and outing.is_active(tx.now)
      and outing.phase(tx.now) == seen.value)

  claim if succeeds and (old db).outings.row(id) is some(outing) {
    only_outing_changed(old db, db, id, Outing { ..outing, cancellation: reason })
  }

  saved = access.outing_to_cancel(db, tx, id)
  access.check_is_active(saved, tx.now)
  seen.check_unchanged(
    saved.phase(tx.now),
    message: "This outing has just been confirmed. To cancel it anyway, try again.",
  )
  news.tell(edit tx, :canceled, id, booked_or_offering(db, tx.now, id, saved))
  if saved.guide_id != tx.user_id { news.tell(edit tx, :canceled, id, [saved.guide_id]) }
  db.outings.put(id, Outing { ..saved, cancellation: reason })
}

fn offerers(db: State, outing_id: Str) -> List<Text> {
  db.offers.all().under(outing_id).keys().map(key => key.1)
}

fn booked_or_offering(db: State, now: Moment, id: Str, saved: Outing) -> List<Text> {
  proved require saved.cancellation is none
  claim every person: Text {
    result.has(person) == db.is_booked_or_offering(id, saved, person, now)
  }

  riders = saved.confirmed?.riders else []
  riders + offerers(db, id).filter(person => saved.is_open_to(person, now))
}

fn check_is_ahead(terms: Terms, now: Moment) {
  if terms.departure() <= now {
    fail calls.invalid("Choose a day and a time that are still to come.", field: "terms.day")
  }
}

spec fn may_edit(db: State, tx: Tx, id: Str, was: Plan, typed: Plan) -> Bool {
  outing = db.outings.row(id) else return false
  has_no_offer = outing.confirmed is none and db.offers.count_in(:under(id)) == 0
  terms_may_change = tx.now < outing.terms.departure()
    and tx.now < typed.terms.departure()
    and if typed.terms.differs_only_in_time(outing.terms) {
      not clashes.would_gain_clash(db, tx.now, id, typed.terms)
    } else {
      has_no_offer
    }

  outing.guide_id == tx.user_id
    and outing.is_active(tx.now)
    and was == Plan { description: outing.description, terms: outing.terms }
    and (typed.terms == outing.terms or terms_may_change)
}
