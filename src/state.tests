// These tests break each rule in rules.stet on purpose. The mutations never do, so nothing else
// would notice if a rule were weakened or removed.
import ./helpers { plan_for }

fn outing_by(guide_id: Str) -> Outing {
  plan = plan_for("Lions", cost: 100, places: 2)
  Outing { guide_id, description: plan.description, terms: plan.terms }
}

// Returns the name of the rule that stops `user_id` from making this edit, if any does. Gus is the
// guide of the outing "lions".
fn broken_by(user_id: Str, role: Role = :photographer, make_edit: fn(edit State)) -> Text? {
  var before = State {}
  before.outings.insert("lions", outing_by("gus"))
  var after = copy before, tx = saved_state.fake_tx(user_id, Moment.epoch(), role.rank())
  make_edit(edit after)
  saved_state.run_rules(before, after, edit tx)
  tx.broken_rule.map(rule => "{rule.text()}")
}

test "only an admin can set someone else's name" {
  expect broken_by("ann", db => db.names.put("ann", "Ann")) is none
  expect broken_by("bo", :admin, db => db.names.put("ann", "Ann")) is none
  expect broken_by("bo", :guide, db => db.names.put("ann", "Ann"))
    == "only an admin can set someone else's name"
}

test "nobody posts an outing in someone else's name" {
  expect broken_by("gus", :guide, db => db.outings.put("owls", outing_by("gus"))) is none
  expect broken_by("hal", :guide, db => db.outings.put("owls", outing_by("gus")))
    == "nobody posts an outing in someone else's name"
}
