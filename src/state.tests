// These tests break each named rule in rules.stet on purpose. The mutations never do, so nothing
// else would notice if a rule were weakened or removed.
import ./helpers { plan_for }

fn outing_by(guide_id: Str) -> Outing {
  plan = plan_for("Lions", cost: 100, places: 2)
  Outing { guide_id, description: plan.description, terms: plan.terms }
}

// A new offer joins the end of the line.
fn put_offer(edit db: State, person: Str, limit: Shillings, outing_id: Str = "lions") {
  turn = db.offers.get((outing_id, person))?.turn else "{db.offers.size()}"
  db.offers.put((outing_id, person), Offer { turn, limit: Private(person, limit) })
}

fn put_group(edit db: State, riders: List<Text>, share: Shillings, has_standby: Bool = false) {
  db.outings.put("lions", Outing {
    ..outing_by("gus"),
    confirmed: Group { riders, share },
    has_standby,
  })
}

fn put_canceled(edit db: State) {
  db.outings.put("lions", Outing { ..outing_by("gus"), cancellation: "Rain" })
}

// Returns the name of the first rule that stops `user_id` from making this edit, if any does.
fn first_broken_rule(
  before: State,
  user_id: Str,
  role: Role,
  now: Moment,
  make_edit: fn(edit State),
) -> Text? {
  var after = copy before, tx = saved_state.fake_tx(user_id, now, role.rank())
  make_edit(edit after)
  saved_state.run_rules(before, after, edit tx)
  tx.broken_rule.map(rule => "{rule.text()}")
}

// The same, where Gus is the guide of the outing "lions", on which Ann has offered 50, and then Cy
// and Di 60.
fn broken_by(
  user_id: Str,
  role: Role = :photographer,
  now: Moment = Moment.epoch(),
  phase: Phase = :open,
  anns_limit: Shillings = 50,
  has_standby: Bool = false,
  make_edit: fn(edit State),
) -> Text? {
  var before = State {}
  before.outings.insert("lions", outing_by("gus"))
  for (person, limit) in [("ann", anns_limit), ("cy", 60), ("di", 60)] {
    put_offer(edit before, person, limit)
  }

  if phase is :confirmed { put_group(edit before, ["ann", "cy"], 50, has_standby) }
  if phase is :canceled { put_canceled(edit before) }
  first_broken_rule(before, user_id, role, now, make_edit)
}

test "only an admin can set someone else's name" {
  expect broken_by("ann", db => db.names.put("ann", "Ann")) is none
  expect broken_by("bo", role: :admin, db => db.names.put("ann", "Ann")) is none
  expect broken_by("bo", role: :guide, db => db.names.put("ann", "Ann"))
    == "only an admin can set someone else's name"
}

test "only its guide changes an outing, but an admin can cancel it" {
  rule = "only its guide changes an outing, but an admin can cancel it"
  expect broken_by("gus", role: :guide, db => db.outings.put("owls", outing_by("gus"))) is none
  expect broken_by("ann", db => db.outings.put("owls", outing_by("ann"))) == rule
  expect broken_by("hal", role: :guide, db => db.outings.put("owls", outing_by("gus"))) == rule
  expect broken_by("hal", role: :admin, db => db.outings.put("lions", outing_by("hal"))) == rule
  expect broken_by("gus", db => db.outings.remove("lions")) == rule
  expect broken_by("hal", role: :guide, db => put_canceled(edit db)) == rule
  expect broken_by("hal", role: :admin, db => put_canceled(edit db)) is none
  expect broken_by("hal", role: :admin, db => put_group(edit db, ["ann", "cy"], 50)) == rule
}

fn put_terms(edit db: State, cost: Int = 100, places: Int = 2, day: Int = 6, at: Str = "06:00") {
  terms = plan_for("Lions", cost, places, day, at).terms
  _ = db.outings.update("lions", outing => { outing.terms = terms })
}

test "an outing's day, cost and places don't change while it has an offer" {
  (cost, places, day, at) = each((101, 2, 6, "06:00"), (100, 3, 6, "07:00"), (100, 2, 7, "06:00"))
  expect broken_by("gus", db => put_terms(edit db, cost, places, day, at))
    == "an outing's day, cost and places don't change while it has an offer"
  expect broken_by("gus", phase: :confirmed, db => put_terms(edit db, cost, places, day, at))
    == "a confirmed group only changes while it has standby"
}

test "an outing is only moved before it's due to leave, and to a time that's still to come" {
  rule = "an outing is only moved before it's due to leave, and to a time that's still to come"
  (leaves, phase) = (outing_by("gus").terms.departure(), each(Phase.open, Phase.confirmed))
  (now, at, is_allowed) = each(
    (leaves - 1ms, "07:00", true),
    (leaves, "07:00", false),
    (leaves - 1h - 1ms, "05:00", true),
    (leaves - 1h, "05:00", false),
  )
  expect broken_by("gus", now: now, phase: phase, db => put_terms(edit db, at: at))
    == if is_allowed { none } else { rule }
}

test "a canceled outing never changes" {
  expect broken_by("gus", phase: :canceled, db => db.outings.put("lions", outing_by("gus")))
    == "a canceled outing never changes"
}

test "a confirmed group fits, and can afford its equal share" {
  expect broken_by("gus", db => put_group(edit db, ["ann", "cy"], 50)) is none
  (riders, share): (List<Text>, Int) = each(
    (["ann"], 100),             // over her limit
    (["cy", "bo"], 50),         // Bo made no offer.
    (["ann", "cy"], 49),        // short of the cost
    (["cy", "di"], 51),         // more than the cost needs
    (["ann", "cy", "di"], 34),  // too many
    ([], 100),
  )
  expect broken_by("gus", db => put_group(edit db, riders, share))
    == "a confirmed group fits, and can afford its equal share"
}

test "a confirmed group is the largest, has nobody twice, and favors earlier offers" {
  rule = "a confirmed group is the largest, has nobody twice, and favors earlier offers"
  expect broken_by("gus", db => put_group(edit db, ["ann", "ann"], 50)) == rule
  expect broken_by("gus", anns_limit: 100, db => put_group(edit db, ["ann"], 100)) == rule
  expect broken_by("gus", db => put_group(edit db, ["ann", "di"], 50)) == rule
  expect broken_by("gus", db => put_group(edit db, ["cy", "di"], 50)) == rule
  expect broken_by("gus", anns_limit: 49, db => put_group(edit db, ["cy", "di"], 50)) is none
}

test "an outing is only confirmed while it's open" {
  leaves = outing_by("gus").terms.departure()
  expect broken_by("gus", now: leaves - 1ms, db => put_group(edit db, ["ann", "cy"], 50)) is none
  expect broken_by("gus", now: leaves, db => put_group(edit db, ["ann", "cy"], 50))
    == "an outing is only confirmed while it's open"
}

// Returns the rule that stops Gus from making this edit, if any does. Ann and Cy are booked at 50
// for 3 places, Cy has asked to leave, and Di is on standby with 100 and Ed with 34.
fn regrouping_broken_by(
  has_standby: Bool = true,
  now: Moment = Moment.epoch(),
  make_edit: fn(edit State),
) -> Text? {
  var before = State {}
  put_group(edit before, ["ann", "cy"], 50, has_standby)
  _ = before.outings.update("lions", outing => {
    outing.terms.places = 3
    if has_standby { outing.leaving = ["cy"] }
  })

  for name in ["ann", "cy", "di"] { put_offer(edit before, name, 100) }
  put_offer(edit before, "ed", 34)
  first_broken_rule(before, "gus", :guide, now, make_edit)
}

fn regroup(edit db: State, riders: List<Text>, share: Shillings) {
  _ = db.outings.update("lions", outing => {
    outing.confirmed = Group { riders, share }
    outing.leaving.retain(rider => riders.has(rider))
  })
}

test "a confirmed group only changes while it has standby" {
  rule = "a confirmed group only changes while it has standby"
  leaves = outing_by("gus").terms.departure()
  three: List<Text> = ["ann", "cy", "di"]
  expect regrouping_broken_by(now: leaves - 1ms, db => regroup(edit db, three, 34)) is none
  expect regrouping_broken_by(now: leaves, db => regroup(edit db, three, 34)) == rule
  expect regrouping_broken_by(has_standby: false, db => regroup(edit db, three, 34)) == rule
  expect broken_by("gus", phase: :confirmed, db => put_group(edit db, ["cy", "di"], 50)) == rule
  expect broken_by(
    "gus",
    phase: :confirmed,
    db => put_group(edit db, ["ann", "cy"], 50, has_standby: true),
  ) == rule
  expect broken_by("gus", phase: :confirmed, db => db.outings.put("lions", outing_by("gus")))
    == rule
}

test "a changed group is fair, no dearer, and only loses those who asked to leave" {
  fair = "a confirmed group fits, and can afford its equal share"
  safe = "a rider's share never rises, and they only leave if they asked to"
  expect regrouping_broken_by(db => regroup(edit db, ["ann", "di"], 50)) is none
  expect regrouping_broken_by(db => regroup(edit db, ["ann", "di", "ed"], 34)) is none
  expect regrouping_broken_by(db => regroup(edit db, ["ann", "ed"], 50)) == fair
  expect regrouping_broken_by(db => regroup(edit db, ["ann", "cy"], 60)) == fair
  expect regrouping_broken_by(db => regroup(edit db, ["ann", "cy", "di", "ed"], 25)) == fair
  expect regrouping_broken_by(db => regroup(edit db, ["ann"], 100)) == safe
  expect regrouping_broken_by(db => regroup(edit db, ["cy", "di"], 50)) == safe
}

test "a move changes no booking, share or request to leave" {
  is_regrouped = each(true, false)
  expect regrouping_broken_by(db => {
    put_terms(edit db, places: 3, at: "07:00")
    if is_regrouped { regroup(edit db, ["ann", "cy", "di"], 34) }
  }) == if is_regrouped { "a move changes no booking, share or request to leave" } else { none }
}

test "an outing with standby has nobody twice, and requests only from its riders" {
  (riders, leaving, is_sound): (List<Text>, List<Text>, Bool) = each(
    (["ann", "cy"], ["cy", "ann"], true),
    (["ann", "ann"], [], false),
    (["ann"], [], false),
    (["ann", "cy"], ["cy", "cy"], false),
    (["ann", "cy"], ["di"], false),
  )
  outing = Outing {
    ..outing_by("gus"),
    confirmed: Group { riders, share: 50 },
    has_standby: true,
    leaving,
  }

  expect outing.is_sound() == is_sound
}

test "a guide only removes the offer, and records the release, of a rider whom they replace" {
  is_replaced = each(true, false)
  expect regrouping_broken_by(db => {
    if is_replaced { regroup(edit db, ["ann", "di"], 50) }
    db.offers.remove(("lions", "cy"))
  }) == if is_replaced { none } else { "nobody offers for someone else, or on their own outing" }

  expect regrouping_broken_by(db => {
    if is_replaced { regroup(edit db, ["ann", "di"], 50) }
    db.releases.put(("cy", "lions"), Moment.epoch())
  })
    == if is_replaced {
      none
    } else {
      "a release is only recorded as a rider leaves, and is never removed"
    }
}

fn put_requests(edit db: State, leaving: List<Text>) {
  _ = db.outings.update("lions", outing => { outing.leaving = leaving })
}

// Ann and Cy are booked, and `was` have asked to leave.
test "only a rider makes or takes back their own request to leave, while there's standby" {
  leaves = outing_by("gus").terms.departure()
  (user_id, was, now_leaving, is_fair): (Text, List<Text>, List<Text>, Bool) = each(
    ("ann", ["cy"], ["cy", "ann"], true),
    ("ann", ["ann", "cy"], ["cy"], true),
    ("ann", ["cy"], ["ann", "cy"], false),
    ("ann", ["cy"], [], false),
    ("ann", [], ["cy"], false),
    ("gus", [], ["ann"], false),
    ("gus", ["ann"], [], false),
    ("di", [], ["di"], false),
  )
  is_in_time = each(true, false)
  now = if is_in_time { leaves - 1ms } else { leaves }
  var before = State {}
  put_group(edit before, ["ann", "cy"], 50, has_standby: true)
  put_requests(edit before, was)
  expect first_broken_rule(before, user_id, :admin, now, db => put_requests(edit db, now_leaving))
    == if is_fair and is_in_time {
      none
    } else {
      "only a rider makes or takes back their own request to leave, while there's standby"
    }
}

test "nobody offers for someone else, or on their own outing" {
  rule = "nobody offers for someone else, or on their own outing"
  expect broken_by("ann", db => put_offer(edit db, "ann", 70)) is none
  expect broken_by("hal", role: :admin, db => put_offer(edit db, each("ann", "bo"), 70)) == rule
  expect broken_by("bo", db => db.offers.remove(("lions", "ann"))) == rule
  expect broken_by("hal", role: :admin, db => db.offers.remove(("lions", "ann"))) is none
  expect broken_by("gus", db => put_offer(edit db, "gus", 70)) == rule
  for_ann = Offer { turn: "bo", limit: Private("ann", 70) }
  expect broken_by("bo", db => db.offers.put(("lions", "bo"), for_ann)) == rule
}

// Gus confirms Ann and Cy at 06:00, or already has, and removes an offer on Hal's outing.
test "a confirmation only removes its own riders' offers on outings that clash" {
  (person, at, was_confirmed, is_allowed) = each(
    ("ann", "03:01", false, true),
    ("ann", "08:59", false, true),
    ("ann", "03:00", false, false),
    ("ann", "09:00", false, false),
    ("di", "06:00", false, false),
    ("ann", "06:00", true, false),
  )
  var before = State {}
  before.outings.insert("lions", outing_by("gus"))
  before.outings.insert("owls", Outing {
    ..outing_by("hal"),
    terms: plan_for("Owls", at: at).terms,
  })

  for name in ["ann", "cy", "di"] { put_offer(edit before, name, 50) }
  put_offer(edit before, person, 50, outing_id: "owls")
  if was_confirmed { put_group(edit before, ["ann", "cy"], 50) }
  expect first_broken_rule(before, "gus", :guide, Moment.epoch(), db => {
    put_group(edit db, ["ann", "cy"], 50)
    db.offers.remove(("owls", person))
  }) == if is_allowed { none } else { "nobody offers for someone else, or on their own outing" }
}

test "offers only change while they're open or on standby" {
  rule = "offers only change while they're open or on standby"
  expect broken_by("bo", db => put_offer(edit db, "bo", 70, outing_id: "owls")) == rule
  expect broken_by("ann", phase: :confirmed, db => put_offer(edit db, "ann", 10)) == rule
  leaves = outing_by("gus").terms.departure()
  expect broken_by("bo", now: leaves - 1ms, db => put_offer(edit db, "bo", 70)) is none
  expect broken_by("bo", now: leaves, db => put_offer(edit db, "bo", 70)) == rule

  (person, now, has_standby, is_allowed) = each(
    ("di", leaves - 1ms, true, true),
    ("di", leaves, true, false),
    ("di", leaves - 1ms, false, false),
    ("ann", leaves - 1ms, true, false),
  )
  expect broken_by(
    person,
    now: now,
    phase: :confirmed,
    has_standby: has_standby,
    db => put_offer(edit db, person, 70),
  ) == if is_allowed { none } else { rule }
}

const keeps_place = "an offer keeps its place in line, unless it's raised to the lowest share"

const goes_last =
  "a new offer joins the end of the line, as does one that's raised to the lowest share"

// Ann's turn is "0", the last one is "2", and the lowest share is 50.
test "an offer keeps its place in line, unless it's raised to the lowest share" {
  (was, limit) = each((50, 50), (50, 70), (50, 49), (1, 49))
  for turn in ["", "0", "3"] {
    offer = Offer { turn, limit: Private("ann", limit) }
    expect broken_by("ann", anns_limit: was, db => db.offers.put(("lions", "ann"), offer))
      == if turn == "0" { none } else { keeps_place }
  }
}

test "an offer that's raised to the lowest share joins the end of the line" {
  for turn in ["0", "2", "3"] {
    offer = Offer { turn, limit: Private("ann", 50) }
    expect broken_by("ann", anns_limit: 49, db => db.offers.put(("lions", "ann"), offer))
      == if turn == "3" { none } else { goes_last }
  }
}

test "a new offer joins the end of the line" {
  // The three who have offered have the turns "0", "1" and "2".
  (turn, is_last) = each(("", false), ("15", false), ("2", false), ("20", true))
  offer = Offer { turn, limit: Private("bo", 70) }
  expect broken_by("bo", db => db.offers.put(("lions", "bo"), offer))
    == if is_last { none } else { goes_last }
}

test "saved offers may only share a turn if they're on different outings" {
  var db = State {}
  for key in [("lions", "ann"), ("owls", "bo")] {
    db.offers.put(key, Offer { turn: "1", limit: Private(key.1, 50) })
  }

  expect turns_differ(db)
  db.offers.put(("lions", "cy"), Offer { turn: "1", limit: Private("cy", 50) })
  expect not turns_differ(db)
}

fn put_payment(edit db: State, person: Str, amount: Shillings? = 50) {
  db.payments.put(("lions", person), Payment { ticked_at: Moment.epoch(), amount })
}

test "only its guide records an outing's money, and only as a rider's share" {
  rule = "only its guide records an outing's money, and only as a rider's share"
  expect broken_by("gus", phase: :confirmed, db => put_payment(edit db, "ann")) is none
  expect broken_by("ann", phase: :confirmed, db => put_payment(edit db, "ann")) == rule
  expect broken_by("gus", phase: :confirmed, db => put_payment(edit db, "di")) == rule
  expect broken_by("gus", db => put_payment(edit db, "ann")) == rule
  amount: Shillings? = each(some(49), some(51), none)
  expect broken_by("gus", phase: :confirmed, db => put_payment(edit db, "ann", amount)) == rule
}
