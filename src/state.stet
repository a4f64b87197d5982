// What the server saves. Rows are held in memory, and each change is synced to a log on disk before
// the reply is sent. rules.stet has the rules that every change has to follow.
part rules

import server/members
import server/private_rows { Private }
import server/saved_state { Tx }
import server/store
import ../share/money { Shillings }
import ../share/plan { Description, Reason, Terms }
import ./grouping { Group, Room }
import ./limits { limit_of }
import ./roles { Role }

pub type UserName = Text
  where not it.is_blank() and it.char_count() <= 100, "Enter a name of up to 100 characters."

// Until an outing is confirmed, its group isn't saved, but is worked out from the offers.
pub data Outing {
  guide_id: Text,
  description: Description,
  terms: Terms,
  confirmed: Group? = none,
  cancellation: Reason? = none,

  // Confirming sets this. An outing that was confirmed before there was standby stays closed.
  has_standby: Bool = false,
  leaving: List<Text> = [],  // the riders who have asked to leave, earliest standing request first
}

pub data OutingIndexes { departure: store.Index<Moment>, guide: store.Index<Text> }

pub OutingIndexes is store.Indexes<Text, Outing> {
  fn add_keys(edit self, _id: Text, outing: Outing) {
    @departure.add(outing.terms.departure())
    @guide.add(outing.guide_id)
  }
}

// A rider is someone in the confirmed group. They're still one if the outing is canceled.
pub fn Outing.has_rider(self, person_id: Str) -> Bool {
  @confirmed is some(group) and group.riders.has(person_id)
}

// A rider is only booked while the outing hasn't been canceled.
pub fn Outing.has_booking_for(self, person_id: Str) -> Bool {
  claim result == is_booked(self, person_id)

  @cancellation is none and @has_rider(person_id)
}

// The claims use this, so that they don't share a mistake with `has_booking_for`.
pub spec fn is_booked(outing: Outing, person: Str) -> Bool {
  outing.cancellation is none and outing.confirmed?.riders.has(person) == true
}

pub fn Outing.room(self) -> Room {
  Room {
    cost: @terms.cost,
    places: @terms.places,
    booked: @confirmed?.riders.size else 0,
    leaving: @leaving.size,
  }
}

pub fn Outing.owed_by(self, person_id: Str) -> Int {
  claim result == if is_booked(self, person_id) { @confirmed?.share else 0 } else { 0 }

  group = @confirmed else return 0
  if @has_booking_for(person_id) { group.share } else { 0 }
}

// An outing lapses if its time comes before it's confirmed.
pub type Phase = open | confirmed | canceled | lapsed

pub fn Outing.phase(self, now: Moment) -> Phase {
  // The rules and the mutations both call this, so only this claim would notice a mistake in it.
  claim (result is :open)
    == (@confirmed is none and @cancellation is none and now < @terms.departure())

  if @cancellation is not none { return :canceled }
  if @confirmed is not none { return :confirmed }
  if now < @terms.departure() { :open } else { :lapsed }
}

// Whether it's open, or is confirmed and its group can still change.
pub fn Outing.takes_offers(self, now: Moment) -> Bool {
  claim result
    == (@cancellation is none and now < @terms.departure() and (@confirmed is none or @has_standby))

  match @phase(now) {
    :open => true
    :confirmed => @has_standby and now < @terms.departure()
    :canceled | :lapsed => false
  }
}

pub fn Outing.is_on_standby(self, now: Moment) -> Bool {
  @confirmed is not none and @takes_offers(now)
}

// Whether an offer of this person's would be open or on standby. A rider's stays as it was booked.
pub fn Outing.is_open_to(self, person_id: Str, now: Moment) -> Bool {
  @takes_offers(now) and not @has_rider(person_id)
}

// Whether its guide can still change its time.
pub fn Outing.can_move(self, now: Moment) -> Bool {
  @cancellation is none and now < @terms.departure()
}

// Whether it can still be edited or canceled. A confirmed outing can until the end of its day,
// since the vehicle may fail to start.
pub fn Outing.is_active(self, now: Moment) -> Bool {
  claim result
    == (@cancellation is none
      and if @confirmed is none { now < @terms.departure() } else { plan.today(now) <= @terms.day })

  match @phase(now) {
    :open => true
    :confirmed => plan.today(now) <= @terms.day
    :canceled | :lapsed => false
  }
}

// `turn` sorts after that of every offer that joined the line earlier. Only limits.stet and the
// rules can read `limit`.
pub data Offer { turn: Text, limit: Private<Shillings> }

pub data OfferIndexes { photographer: store.Index<Text> }

pub OfferIndexes is store.Indexes<(Text, Text), Offer> {
  fn add_keys(edit self, key: (Text, Text), _offer: Offer) { @photographer.add(key.1) }
}

// What a guide holds for someone. A tick from before amounts were recorded has none, and counts as
// its outing's share, which can't change.
pub data Payment { ticked_at: Moment, amount: Shillings? }

pub Payment is store.Row {
  version = 2
  fn upgrade(take ticked_at: Moment) -> Payment { Payment { ticked_at, amount: none } }
}

pub type State {
  // By user id. Others are shown these, and never an email address.
  pub names: store.Table<Text, UserName> = store.Table(),
  pub outings: store.Table<Text, Outing, store.InMemory, OutingIndexes> = store.Table(),

  // By the ids of the outing and the photographer, so nobody has two offers on one outing.
  pub offers: store.Table<(Text, Text), Offer, store.InMemory, OfferIndexes> = store.Table(),

  // By the ids of the outing and the person who paid.
  pub payments: store.Table<(Text, Text), Payment> = store.Table(),

  // When a rider was last replaced, by the ids of that person and then the outing, which stays
  // among their own.
  pub releases: store.Table<(Text, Text), Moment> = store.Table(),
}

pub State is store.Tables

// The same as `Outing.has_rider`, for a claim that only has the outing's id.
pub spec fn State.has_rider(self, outing_id: Str, person: Str) -> Bool {
  @outings.row(outing_id)?.has_rider(person) == true
}

pub fn State.held_for(self, outing_id: Str, person_id: Str) -> Int {
  // The claims about money call this and `refund_for`, so only theirs would notice a mistake.
  claim result == match @payments.row((outing_id, person_id)) {
    none => 0
    some(saved) => saved.amount else (@outings.row(outing_id)?.confirmed?.share else 0)
  }

  payment = @payments.get((outing_id, person_id)) else return 0
  if payment.amount is some(amount) { return amount }
  @outings.get(outing_id)?.confirmed?.share else panic("only a rider is ticked")
}

// Whatever is held beyond what someone owes.
pub fn State.refund_for(self, outing_id: Str, person_id: Str) -> Int {
  claim if @outings.row(outing_id) is some(saved) {
    result == max(@held_for(outing_id, person_id) - saved.owed_by(person_id), 0)
  }

  held = @held_for(outing_id, person_id)
  if held == 0 { return 0 }
  outing = @outings.get(outing_id) else panic("an outing is never removed")
  max(held - outing.owed_by(person_id), 0)
}

// `outing` is the one that's saved under `id`.
pub fn State.is_booked_or_offering(
  self,
  id: Str,
  outing: Outing,
  person_id: Str,
  now: Moment,
) -> Bool {
  claim result
    == (is_booked(outing, person_id)
      or (outing.takes_offers(now) and @offers.row((id, person_id)) is not none))

  outing.has_booking_for(person_id) or (outing.takes_offers(now) and @offers.has((id, person_id)))
}

// `outing` is now saved under `id`, and nothing else has changed.
pub spec fn only_outing_changed(before: State, after: State, id: Str, outing: Outing) -> Bool {
  after.outings.row(id) == outing
    and after.outings.differs_only_at(before.outings, id)
    and identical(after, State { ..before, outings: after.outings })
}

pub const database = saved_state.Database<State>.new()

// Users sign in with an email address that they've shown is theirs. Their session is in a cookie.
pub const store_options: saved_state.Options = saved_state.Options {
  members: members.Options {
    token_transport: :cookie,
    names: :confirmed_emails,
    top_role: Role.admin.rank(),  // so that an admin who leaves can be removed by another
  },
}
