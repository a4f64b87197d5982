// These tests break each rule in rules.stet on purpose. The mutations never do, so nothing else
// would notice if a rule were weakened or removed.
import ./helpers { plan_for }

fn outing_by(guide_id: Str) -> Outing {
  plan = plan_for("Lions", cost: 100, places: 2)
  Outing { guide_id, description: plan.description, terms: plan.terms }
}

fn put_offer(edit db: State, person: Str, limit: Shillings, outing_id: Str = "lions") {
  db.offers.put((outing_id, person), Offer { turn: person, limit: Private(person, limit) })
}

// Returns the name of the rule that stops `user_id` from making this edit, if any does. Gus is the
// guide of the outing "lions", on which Ann has offered 50.
fn broken_by(
  user_id: Str,
  role: Role = :photographer,
  now: Moment = Moment.epoch(),
  make_edit: fn(edit State),
) -> Text? {
  var before = State {}
  before.outings.insert("lions", outing_by("gus"))
  put_offer(edit before, "ann", 50)
  var after = copy before, tx = saved_state.fake_tx(user_id, now, role.rank())
  make_edit(edit after)
  saved_state.run_rules(before, after, edit tx)
  tx.broken_rule.map(rule => "{rule.text()}")
}

test "only an admin can set someone else's name" {
  expect broken_by("ann", db => db.names.put("ann", "Ann")) is none
  expect broken_by("bo", role: :admin, db => db.names.put("ann", "Ann")) is none
  expect broken_by("bo", role: :guide, db => db.names.put("ann", "Ann"))
    == "only an admin can set someone else's name"
}

test "nobody posts an outing in someone else's name" {
  expect broken_by("gus", role: :guide, db => db.outings.put("owls", outing_by("gus"))) is none
  expect broken_by("hal", role: :guide, db => db.outings.put("owls", outing_by("gus")))
    == "nobody posts an outing in someone else's name"
}

test "nobody makes or changes someone else's offer" {
  rule = "nobody makes or changes someone else's offer"
  expect broken_by("ann", db => put_offer(edit db, "ann", 70)) is none
  expect broken_by("gus", role: :admin, db => put_offer(edit db, each("ann", "bo"), 70)) == rule
  expect broken_by("bo", db => db.offers.remove(("lions", "ann"))) == rule
  for_ann = Offer { turn: "bo", limit: Private("ann", 70) }
  expect broken_by("bo", db => db.offers.put(("lions", "bo"), for_ann)) == rule
}

test "offers only change on someone else's open outing" {
  rule = "offers only change on someone else's open outing"
  expect broken_by("gus", db => put_offer(edit db, "gus", 70)) == rule
  expect broken_by("bo", db => put_offer(edit db, "bo", 70, outing_id: "owls")) == rule
  leaves = outing_by("gus").terms.departure()
  expect broken_by("bo", now: leaves - 1ms, db => put_offer(edit db, "bo", 70)) is none
  expect broken_by("bo", now: leaves, db => put_offer(edit db, "bo", 70)) == rule
}

test "an offer keeps its place in line" {
  first = Offer { turn: "", limit: Private("ann", 50) }
  expect broken_by("ann", db => db.offers.put(("lions", "ann"), first))
    == "an offer keeps its place in line"
}
