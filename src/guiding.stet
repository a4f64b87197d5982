// What a guide does with an outing.
import calls
import server/backend { Tx, User }
import ../share/plan { Plan, Terms }
import ./access
import ./state { Outing, State }

// Returns the new outing's id.
export mutation post(user: User, edit db: State, edit tx: Tx, plan: Plan) -> Text {
  access.check_may_post(user)
  check_is_ahead(plan.terms, tx.now)
  id = tx.new_id()
  db.outings.insert(id, Outing {
    guide_id: tx.user_id,
    description: plan.description,
    terms: plan.terms,
  })

  id
}

fn check_is_ahead(terms: Terms, now: Moment) {
  if terms.departure() <= now {
    fail calls.invalid("Choose a day and a time that are still to come.", field: "plan.terms.day")
  }
}
