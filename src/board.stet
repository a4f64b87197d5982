// The outings, as each person is shown them.
import server/backend { Now, User }
import ../share/money { Shillings }
import ../share/plan { Description, Terms }
import ./access
import ./account
import ./grouping { Group }
import ./limits
import ./state { Outing, State }

// Where the user stands with an outing.
pub type Standing =
  | guiding
  | no_offer
  | going
  | waiting     // They can afford the share, but earlier offers fill the vehicle.
  | priced_out  // The share is above their limit.
  | no_group    // No group can cover the cost yet.

pub data Listing {
  key id: Text,
  description: Description,
  terms: Terms,
  guide: Text,
  offer_count: Int,
  group_size: Int,
  share: Shillings?,  // none if there's no group
  my_limit: Shillings?,
  standing: Standing,
}

// The outings that haven't left yet, soonest first.
export query upcoming(user: User, db: State, now: Now) -> List<Listing> {
  ahead = db.outings.all_by(it => it.departure).after(now)
  ahead.map(row => listing(db, user, row.key(), row.value()))
}

export query outing(user: User, db: State, id: Text) -> Listing {
  listing(db, user, id, access.outing(db, id))
}

fn listing(db: State, user: User, id: Str, saved: Outing) -> Listing {
  (group, my_limit) = (limits.current_group(db, id), limits.own_limit(db, user, id))
  Listing {
    id,
    description: saved.description,
    terms: saved.terms,
    guide: account.name_of(db, saved.guide_id),
    offer_count: db.offers.count_under(id),
    group_size: group?.riders.size else 0,
    share: group?.share,
    my_limit,
    standing: if access.is_guide_of(user, saved) {
      :guiding
    } else {
      standing(group, user.id, my_limit)
    },
  }
}

fn standing(found: Group?, user_id: Str, my_limit: Shillings?) -> Standing {
  limit = my_limit else return :no_offer
  group = found else return :no_group
  if group.riders.has(user_id) { return :going }
  if limit >= group.share { :waiting } else { :priced_out }
}
