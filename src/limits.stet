// The only two ways that a query or a mutation can use a saved limit, as main.stet claims. One
// gives a person their own, and the other gives a group, which has no limits in it.
import server/backend { User }
import server/private_rows { read_as }
import ../share/money { Shillings }
import ./grouping { Bid, Group }
import ./state { Offer, State }

pub fn own_limit(db: State, user: User, outing_id: Str) -> Shillings? {
  claim if result is not none { db.offers.row((outing_id, user.id))?.limit.owner == user.id }

  offer = try db.offers.get((outing_id, user.id))
  offer.limit.read(read_as(user.id))
}

// Returns who would go if the outing were confirmed now.
pub fn current_group(db: State, outing_id: Str) -> Group? {
  terms = (try db.outings.get(outing_id)).terms
  var offers = db.offers.all().under(outing_id).to_list()
  offers.sort_by(((_, offer)) => offer.turn[..])
  bids = offers.map(((key, offer)) => Bid { photographer_id: key.1, limit: limit_of(offer) })
  grouping.best_group(terms.cost, terms.places, bids)
}

fn limit_of(offer: Offer) -> Shillings {
  offer.limit.read(read_as(offer.limit.owner)) else panic("its owner can read it")
}
