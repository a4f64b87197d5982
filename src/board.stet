// The outings, as each person is shown them. The helpers that are `pub` are so for privacy.stet.
import server/backend { Now, User }
import ../share/money { Shillings }
import ../share/plan { Description, Terms }
import ./access
import ./account
import ./clashes
import ./grouping { Group, Room }
import ./limits
import ./proposals { Proposal }
import ./state { Outing, State }

pub type Phase = state.Phase

// Where the user stands with an outing.
pub type Standing =
  | guiding
  | no_offer
  | going       // They would go, or are booked if it's confirmed.
  | would_join  // They're on standby, and in the proposal.
  | waiting     // They can afford the share, but earlier offers fill the vehicle.
  | priced_out  // The share is above their limit.
  | no_group    // No group can cover the cost yet.
  | released    // Their place was taken, as they asked, and they haven't offered again.
  | stood_by    // Standby closed without them.

// What everyone is told of a confirmed outing whose group can still change.
pub data Standby {
  places: Int,        // that can be had
  joining: Int,       // how many the proposal has, or 0 if there's none
  share: Shillings?,  // the proposal's
  // the limit that gets one more in, or in line if the places would be full
  entry_share: Shillings,
}

pub data Listing {
  key id: Text,
  description: Description,
  terms: Terms,
  guide: Text,
  phase: Phase,
  offer_count: Int,
  group_size: Int,
  share: Shillings?,  // none if there's no group
  standby: Standby?,
  my_limit: Shillings?,
  my_refund: Int,
  standing: Standing,
}

pub data Rider { key id: Text, name: Text }

pub data Refund { key id: Text, name: Text, amount: Int }

pub data Booking { key id: Text, title: Text, terms: Terms }

// `group` is none, and `riders` is empty, for someone who may not see who goes.
pub data Detail {
  listing: Listing,
  group: Group?,
  riders: List<Rider>,
  paid_ids: List<Text>,     // Only the guide is told of anyone's but their own.
  refunds: List<Refund>,    // likewise
  leaving_ids: List<Text>,  // likewise, earliest request first
  would_be_replaced: Bool,
  proposal: Proposal?,      // only for the guide
  joining: List<Rider>,     // likewise
  same_day: List<Text>,     // the titles of other outings that the user may go on that day or night
  clashing: List<Booking>,  // the user's own bookings that keep them from offering on this outing
  cancellation: Text?,
  may_edit: Bool,
  may_move: Bool,
  may_cancel: Bool,
}

// The outings that haven't left or been canceled, soonest first.
export query upcoming(user: User, db: State, now: Now) -> List<Listing> {
  claim succeeds and every shown in result { is_true(db, user, now, shown) }

  listings(db, user, now, still_to_leave(db, now))
}

pub fn still_to_leave(db: State, now: Moment) -> List<(Text, Outing)> {
  ahead = db.outings.all_by(it => it.departure).after(now).to_list()
  ahead.filter(((_, saved)) => saved.cancellation is none)
}

pub data MyOutings { active: List<Listing> = [], over: List<Listing> = [] }

// The outings that the user guides, has offered on or has left. The active ones are soonest first,
// and the rest are latest first.
export query mine(user: User, db: State, now: Now) -> MyOutings {
  claim succeeds and every shown in result.active { is_true(db, user, now, shown) }
  claim succeeds and every shown in result.over { is_true(db, user, now, shown) }

  (active, over) = active_and_over(db, user, now, offered_ids(db, user))
  MyOutings { active: listings(db, user, now, active), over: listings(db, user, now, over) }
}

// `offered` has the ids of the outings that the user has offered on.
pub fn active_and_over(
  db: State,
  user: User,
  now: Moment,
  offered: List<Text>,
) -> (List<(Text, Outing)>, List<(Text, Outing)>) {
  claim every (id, saved) in result.0 { db.outings.row(id) == saved }
  claim every (id, saved) in result.1 { db.outings.row(id) == saved }

  guided = db.outings.all_with_key(it => it.guide, user.id).keys()
  left = db.releases.all().under(user.id).keys().map(key => key.1)
  var rows = db.outings.get_all(guided + offered + left.filter(id => not offered.has(id)))
  rows.sort_by(((_, saved)) => saved.terms.departure())
  (
    rows.filter(((_, saved)) => saved.is_active(now)),
    rows.filter(((_, saved)) => not saved.is_active(now)).reversed(),
  )
}

export query outing(user: User, db: State, now: Now, id: Text) -> Detail {
  claim succeeds == (db.outings.row(id) is not none)
  claim if succeeds {
    result.listing.id == id and is_true(db, user, now, result.listing)
  }

  // The guide is sent the group that a confirmation has to name, and so is each rider.
  // Nobody else is told who goes.
  claim if succeeds and db.outings.row(id) is some(found) {
    is_insider = found.guide_id == user.id or found.confirmed?.riders.has(user.id) == true
    result.group == (if is_insider { true_group(db, now, id) } else { none })
      and result.riders.map(rider => rider.id) == (result.group?.riders else [])
  }

  // Only the guide is told of anyone else's payment, refund or request to leave.
  claim if succeeds and db.outings.row(id)?.guide_id != user.id {
    result.paid_ids.all(payer => payer == user.id)
      and result.refunds.all(due => due.id == user.id)
      and result.leaving_ids.all(rider => rider == user.id)
  }

  claim if succeeds {
    every due in result.refunds { due.amount > 0 and due.amount == db.refund_for(id, due.id) }
  }

  // Only the guide is sent the proposal. A rider is told whether it would replace them.
  claim if succeeds and db.outings.row(id) is some(found) {
    proposal = proposals.current(db, now, id, found)
    result.proposal == (if found.guide_id == user.id { proposal } else { none })
      and result.joining.map(rider => rider.id) == (result.proposal?.joining else [])
      and result.would_be_replaced == (proposal?.leaving.has(user.id) == true)
  }

  // The user is told of a clash just when one keeps them from offering, and only of their own.
  claim if succeeds {
    result.clashing.is_empty()
        != (db.outings.row(id)?.is_open_to(user.id, now) == true
          and clashes.has_booking(db, user.id, result.listing.terms))
      and every booking in result.clashing {
        db.outings.row(booking.id)?.has_rider(user.id) == true
      }
  }

  saved = access.outing(db, id)
  group = if access.may_see_riders(user, saved) { group_of(db, now, id, saved) } else { none }
  proposal = proposals.current(db, now, id, saved)
  shown_proposal = if access.is_guide_of(user, saved) { copy proposal } else { none }
  payer_ids = db.payments.all()
    .under(id)
    .keys()
    .map(key => key.1)
    .filter(payer => access.may_see_payment(user, saved, payer))
  Detail {
    listing: listing(db, user, now, id, saved),
    riders: named(db, group?.riders else []),
    group,
    paid_ids: payer_ids.filter(payer => saved.has_rider(payer)),
    refunds: refunds(db, id, payer_ids),
    leaving_ids: saved.leaving.filter(
      rider => saved.takes_offers(now) and access.may_see_request(user, saved, rider)
    ),
    would_be_replaced: proposal?.leaving.has(user.id) == true,
    joining: named(db, shown_proposal?.joining else []),
    proposal: shown_proposal,
    same_day: same_day(db.outings.get_all(offered_ids(db, user)), user, now, id, saved),
    clashing: clashing(db, user, now, saved),
    cancellation: saved.cancellation,
    may_edit: saved.is_active(now) and access.is_guide_of(user, saved),
    may_move: saved.can_move(now) and access.is_guide_of(user, saved),
    may_cancel: saved.is_active(now) and access.may_cancel(user, saved),
  }
}

fn named(db: State, ids: [Text]) -> List<Rider> {
  ids.map(id => Rider { id, name: account.name_of(db, id) })
}

fn refunds(db: State, id: Str, payer_ids: [Text]) -> List<Refund> {
  payer_ids
    .map(payer => Refund {
      id: payer,
      name: account.name_of(db, payer),
      amount: db.refund_for(id, payer),
    })
    .filter(refund => refund.amount > 0)
}

pub fn offered_ids(db: State, user: User) -> List<Text> {
  db.offers.all_with_key(it => it.photographer, user.id).keys().map(key => key.0)
}

fn same_day(
  offered: [(Text, Outing)],
  user: User,
  now: Moment,
  id: Str,
  saved: Outing,
) -> List<Text> {
  var titles = List<Text>()
  for (other_id, other) in offered {
    may_go = other.takes_offers(now) or other.has_booking_for(user.id)
    is_near = other.terms.day == saved.terms.day or other.terms.clashes_with(saved.terms)
    if may_go and other_id != id and is_near { titles.push(other.description.title) }
  }

  titles
}

fn clashing(db: State, user: User, now: Moment, saved: Outing) -> List<Booking> {
  if not saved.is_open_to(user.id, now) { return [] }
  clashes.bookings(db, user.id, saved.terms)
    .map(((id, other)) => Booking { id, title: other.description.title, terms: other.terms })
}

fn group_of(db: State, now: Moment, id: Str, saved: Outing) -> Group? {
  if saved.phase(now) is :open { limits.current_group(db, id) } else { saved.confirmed }
}

pub fn listings(db: State, user: User, now: Moment, rows: [(Text, Outing)]) -> List<Listing> {
  proved require every (id, saved) in rows { db.outings.row(id) == saved }
  claim result.size == rows.size
  claim every i, shown in result { shown.id == rows[i].0 and is_true(db, user, now, shown) }

  var all = List<Listing>()
  for (id, saved) in rows { all.push(listing(db, user, now, id, saved)) }
  all
}

fn listing(db: State, user: User, now: Moment, id: Str, saved: Outing) -> Listing {
  proved require db.outings.row(id) == saved
  claim result.id == id and is_true(db, user, now, result)

  // Nobody is told that they'd go at a price above their limit, or to wait while a window is empty.
  claim if result.phase is :open and result.standing is :going {
    result.share is some(share) and result.my_limit is some(limit) and share <= limit
  }

  claim if result.phase is :open and result.standing is :waiting {
    result.group_size == saved.terms.places
  }

  claim if result.standing is :would_join {
    result.standby?.share is some(share) and result.my_limit is some(limit) and share <= limit
  }

  (group, my_limit) = (group_of(db, now, id, saved), limits.own_limit(db, user, id))
  proposal = proposals.current(db, now, id, saved)
  standby = if saved.is_on_standby(now) { some(standby_of(saved.room(), proposal)) } else { none }
  Listing {
    id,
    description: saved.description,
    terms: saved.terms,
    guide: account.name_of(db, saved.guide_id),
    phase: saved.phase(now),
    offer_count: db.offers.count_under(id),
    group_size: group?.riders.size else 0,
    share: group?.share,
    standby,
    my_limit,
    my_refund: db.refund_for(id, user.id),
    standing: if access.is_guide_of(user, saved) {
      :guiding
    } else if my_limit is none and db.releases.has((user.id, id)) {
      :released
    } else if saved.has_standby and not saved.has_rider(user.id) {
      standing_by(standby, proposal, user.id, my_limit)
    } else {
      standing(group, user.id, my_limit)
    },
  }
}

fn standing(found: Group?, user_id: Str, my_limit: Shillings?) -> Standing {
  limit = my_limit else return :no_offer
  group = found else return :no_group
  if group.riders.has(user_id) { return :going }
  if limit >= group.share { :waiting } else { :priced_out }
}

fn standby_of(room: Room, proposal: Proposal?) -> Standby {
  joining = proposal?.joining.size else 0
  Standby {
    places: room.vacancies(),
    joining,
    share: proposal?.share,
    entry_share: room.entry_share(joining),
  }
}

fn standing_by(
  standby: Standby?,
  proposal: Proposal?,
  user_id: Str,
  my_limit: Shillings?,
) -> Standing {
  limit = my_limit else return :no_offer
  entry_share = standby?.entry_share else return :stood_by
  if proposal?.joining.has(user_id) == true { return :would_join }
  if limit >= entry_share { :waiting } else { :priced_out }
}

// Whether `shown` tells this user the truth about the outing, its group and their own place.
// privacy.stet needs this to settle every field, and to say that the search for a group returned.
pub spec fn is_true(db: State, user: User, now: Moment, shown: Listing) -> Bool {
  saved = db.outings.row(shown.id) else return false
  group = true_group(db, now, shown.id)
  shown.description == saved.description
    and shown.terms == saved.terms
    and shown.guide == account.name_of(db, saved.guide_id)
    and shown.offer_count == db.offers.count_in(:under(shown.id))
    and shown.phase == saved.phase(now)
    and (not saved.takes_offers(now) or limits.current_group(db, shown.id) returns _)
    and shown.share == group?.share
    and shown.group_size == (group?.riders.size else 0)
    and shown.my_limit == limits.own_limit(db, user, shown.id)
    and shown.my_refund == db.refund_for(shown.id, user.id)
    and (shown.standing is :guiding) == (saved.guide_id == user.id)
    and is_true_standby(db, now, shown.id, shown.standby)
    and (shown.standing is :guiding
      or if shown.my_limit is none and db.releases.row((user.id, shown.id)) is not none {
        shown.standing is :released
      } else if saved.has_standby and not saved.has_rider(user.id) {
        stands_by(
          shown,
          saved.takes_offers(now)
            and limits.current_group(db, shown.id)?.riders.has(user.id) == true,
        )
      } else {
        stands(shown, group, user.id)
      })
}

spec fn stands(shown: Listing, group: Group?, user_id: Str) -> Bool {
  match (shown.standing, shown.my_limit, group) {
    (:no_offer, none, _) | (:no_group, some(_), none) => true
    (:going, some(_), some(found)) => found.riders.has(user_id)
    (:waiting, some(limit), some(found)) => not found.riders.has(user_id) and limit >= found.share
    (:priced_out, some(limit), some(found)) => not found.riders.has(user_id) and limit < found.share
    else => false
  }
}

spec fn stands_by(shown: Listing, is_proposed: Bool) -> Bool {
  match (shown.standing, shown.my_limit, shown.standby) {
    (:no_offer, none, _) | (:stood_by, some(_), none) => true
    (:would_join, some(_), some(_)) => is_proposed
    (:waiting, some(limit), some(standby)) => not is_proposed and limit >= standby.entry_share
    (:priced_out, some(limit), some(standby)) => not is_proposed and limit < standby.entry_share
    else => false
  }
}

// The places that can be had are the empty windows and the requests to leave.
spec fn is_true_standby(db: State, now: Moment, id: Str, shown: Standby?) -> Bool {
  saved = db.outings.row(id) else return false
  booked = saved.confirmed else return shown is none
  if not saved.takes_offers(now) { return shown is none }
  standby = shown else return false
  newcomers = limits.current_group(db, id)
  size = booked.riders.size + max(standby.joining + 1 - saved.leaving.size, 0)
  standby.places == saved.terms.places - booked.riders.size + saved.leaving.size
    and standby.joining == (newcomers?.riders.size else 0)
    and standby.share == newcomers?.share
    and standby.entry_share == (saved.terms.cost - 1) / min(size, saved.terms.places) + 1
}

// The group that was confirmed, or else the one that would be. There's none if it's too late.
spec fn true_group(db: State, now: Moment, id: Str) -> Group? {
  saved = try db.outings.row(id)
  if saved.confirmed is not none { return saved.confirmed }
  if saved.cancellation is not none or now >= saved.terms.departure() { return none }
  limits.current_group(db, id)
}
