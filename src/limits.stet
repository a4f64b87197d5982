// The only two ways that a query or a mutation can use a saved limit, as main.stet claims. One
// gives a person their own, and the other gives a group, which has no limits in it.
import server/backend { User }
import server/private_rows { read_as }
import ../share/money { share_of, Shillings }
import ./grouping { Bid, Group, Room }
import ./state { Offer, State }

pub fn own_limit(db: State, user: User, outing_id: Str) -> Shillings? {
  claim if db.offers.row((outing_id, user.id)) is some(own) and own.limit.owner == user.id {
    result == limit_of(own)
  } else {
    result is none
  }

  offer = try db.offers.get((outing_id, user.id))
  offer.limit.read(read_as(user.id))
}

// Returns whom the guide would book by confirming now, and the share. Once the outing is confirmed,
// those are just the newcomers from standby.
pub fn current_group(db: State, outing_id: Str) -> Group? {
  // They fit, nobody is counted twice, and all who would ride split this outing's cost.
  claim if result is some(group) {
    db.outings.row(outing_id) is some(outing)
      and 1 <= group.riders.size <= outing.room().vacancies()
      and group.share == share_of(outing.terms.cost, outing.room().size_with(group.riders.size))
      and grouping.are_distinct(group.riders)
  }

  // Nobody is included above their own limit, or is already a rider.
  claim if result is some(group) {
    every rider in group.riders {
      db.offers.row((outing_id, rider)) is some(offer)
        and limit_of(offer) >= group.share
        and not db.has_rider(outing_id, rider)
    }
  }

  // The saved offers don't allow any more of them.
  claim if db.outings.row(outing_id) is some(outing) {
    every count in 1..=outing.room().vacancies() {
      count <= (result?.riders.size else 0) or not could_cover(db, outing_id, outing.room(), count)
    }
  }

  // Anyone who can afford the share is only left behind by a full vehicle.
  claim if result is some(group) {
    every other: Text {
      if is_left_behind(db, outing_id, group, other) {
        db.outings.row(outing_id)?.room().vacancies() == group.riders.size
      }
    }
  }

  // And nobody in it offered later than they did. The store's rules see to it that there's no tie.
  claim if result is some(group) {
    every other: Text {
      if is_left_behind(db, outing_id, group, other) {
        are_ahead_of(db, outing_id, group.riders, other)
      }
    }
  }

  room = (try db.outings.get(outing_id)).room()
  bids = bids_on(db, outing_id)
  grouping.best_group(room, bids)
}

// Returns the offers of those who aren't an outing's riders, earliest first. Outside this file,
// only proofs may call this.
pub fn bids_on(db: State, outing_id: Str) -> List<Bid> {
  // Each bid is one saved offer, they're in the order of their turns, and none is missing.
  claim grouping.are_distinct(result.map(bid => bid.photographer_id))
  claim every bid in result {
    db.offers.row((outing_id, bid.photographer_id)) is some(offer)
      and bid.limit == limit_of(offer)
      and not db.has_rider(outing_id, bid.photographer_id)
  }

  claim every j in 0..result.size {
    every i in 0..j {
      turn_of(db, outing_id, result[i].photographer_id)
        <= turn_of(db, outing_id, result[j].photographer_id)
    }
  }

  claim every other: Text {
    if db.offers.row((outing_id, other)) is some(offer) and not db.has_rider(outing_id, other) {
      any at in 0..result.size {
        result[at].photographer_id == other and result[at].limit == limit_of(offer)
      }
    }
  }

  claim every cost: Int {
    every size: Int {
      grouping.able_count(cost, size, result) == able_count(db, outing_id, cost, size)
    }
  }

  var offers = non_rider_offers(db, outing_id)
  offers.sort_by(((_, offer)) => offer.turn[..])
  prove offers.all_distinct(row => row.0)
  prove every row in offers { row.0.0 == outing_id }
  bids = offers.map(((key, offer)) => Bid { photographer_id: key.1, limit: limit_of(offer) })
  prove every i, bid in bids {
    identical(db.offers.row((outing_id, bid.photographer_id)), some(offers[i].1))
  }

  bids
}

// Returns the saved offers of those who aren't an outing's riders, each once, and no others.
pub fn non_rider_offers(db: State, outing_id: Str) -> List<((Text, Text), Offer)> {
  claim result.all_distinct(row => row.0)
  claim every (key, offer) in result {
    key.0 == outing_id
      and identical(db.offers.row(key), some(offer))
      and not db.has_rider(outing_id, key.1)
  }

  claim every other: Text {
    if db.offers.row((outing_id, other)) is not none and not db.has_rider(outing_id, other) {
      any row in result { row.0.1 == other }
    }
  }

  outing = db.outings.get(outing_id)
  db.offers.all().under(outing_id).to_list().filter(row => outing?.has_rider(row.0.1) != true)
}

// Outside this file, main.stet only lets the store's rules call this.
pub fn limit_of(offer: Offer) -> Shillings {
  // The claims above call this too, so only this one would notice a mistake in it.
  claim offer.limit.read(read_as(offer.limit.owner)) == result

  offer.limit.read(read_as(offer.limit.owner)) else panic("its owner can read it")
}

// Whether `count` of those who offered could join, with all who ride paying the same.
pub spec fn could_cover(db: State, outing_id: Str, room: Room, count: Int) -> Bool {
  able_count(db, outing_id, room.cost, room.size_with(count)) >= count
}

// How many of those who aren't riders could afford their share if `size` rode.
pub spec fn able_count(db: State, outing_id: Str, cost: Int, size: Int) -> Int {
  non_rider_offers(db, outing_id).count(row => limit_of(row.1) * size >= cost)
}

pub spec fn is_left_behind(db: State, outing_id: Str, group: Group, person: Str) -> Bool {
  db.offers.row((outing_id, person)) is some(offer)
    and limit_of(offer) >= group.share
    and not group.riders.has(person)
    and not db.has_rider(outing_id, person)
}

pub spec fn are_ahead_of(db: State, outing_id: Str, riders: [Text], person: Str) -> Bool {
  every rider in riders {
    db.offers.row((outing_id, rider)) is some(offer)
      and offer.turn <= turn_of(db, outing_id, person)
  }
}

pub spec fn turn_of(db: State, outing_id: Str, person: Str) -> Text {
  db.offers.row((outing_id, person))?.turn else ""
}
