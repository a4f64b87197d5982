// The outings, as each person is shown them.
import server/backend { Now, User }
import ../share/plan { Description, Terms }
import ./account
import ./state { Outing, State }

pub data Listing { key id: Text, description: Description, terms: Terms, guide: Text }

// The outings that haven't left yet, soonest first.
export query upcoming(_user: User, db: State, now: Now) -> List<Listing> {
  db.outings.all_by(it => it.departure).after(now).map(row => listing(db, row.key(), row.value()))
}

fn listing(db: State, id: Str, outing: Outing) -> Listing {
  Listing {
    id,
    description: outing.description,
    terms: outing.terms,
    guide: account.name_of(db, outing.guide_id),
  }
}
