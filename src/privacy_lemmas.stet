// The steps of privacy.stet's proofs. Each says that something is the same in two States that look
// alike.
part of privacy

// ## The group

proof fn same_group(a: State, b: State, viewer_id: Str, now: Moment, id: Str) {
  require look_alike(a, b, viewer_id, now)
  claim if a.outings.row(id)?.takes_offers(now) == true
      and limits.current_group(a, id) returns x
      and limits.current_group(b, id) returns y {
    x == y
  }

  same_line(a, b, id)
  if a.outings.row(id) is some(outing)
      and outing.takes_offers(now)
      and limits.bids_on(a, id) returns x
      and limits.bids_on(b, id) returns y {
    prove every i in 0..x.size { bidders(x)[i] == bidders(y)[i] }
    same_best_group(outing.room(), x, y)
  }
}

// With no ties, there's only one way to put the same people in the order of their turns.
proof fn same_line(a: State, b: State, id: Str) {
  require have_same_turns(a, b), a.has_no_ties(), identical(a.outings, b.outings)
  claim if limits.bids_on(a, id) returns x and limits.bids_on(b, id) returns y {
    bidders(x) == bidders(y)
  }

  if limits.bids_on(a, id) returns x and limits.bids_on(b, id) returns y {
    same_members_sorted(
      bidders(x),
      bidders(y),
      (p, q) => limits.turn_of(a, id, p) < limits.turn_of(a, id, q),
    )
  }
}

// Each list could cover the other's group, so neither group is the larger.
proof fn same_best_group(room: Room, a: [Bid], b: [Bid]) {
  require bids_look_alike(room.cost, room.places, a, b)
  claim if best_group(room, a) returns x and best_group(room, b) returns y { x == y }

  if best_group(room, a) returns some(x) {
    same_people_afford(room.cost, room.places, a, b, room.size_with(x.riders.size), x.share)
  }

  if best_group(room, b) returns some(y) {
    same_people_afford(room.cost, room.places, b, a, room.size_with(y.riders.size), y.share)
  }

  if best_group(room, a) returns x and best_group(room, b) returns y {
    prove if x is some(group) { grouping.could_cover(room, group.riders.size, b) }
    prove if y is some(group) { grouping.could_cover(room, group.riders.size, a) }
    prove x?.riders.size == y?.riders.size
    prove x?.share == y?.share
  }
}

proof fn same_people_afford(cost: Int, places: Int, a: [Bid], b: [Bid], size: Int, share: Int) {
  require bids_look_alike(cost, places, a, b), 1 <= size <= places
  require (share - 1) * size < cost <= share * size
  claim payers(a, share) == payers(b, share)
  claim payers(a, share).size == grouping.able_count(cost, size, b)

  same_payers(a, b, share)
  count_same(b, bid => bid.limit >= share, bid => bid.limit * size >= cost)
}

proof fn same_payers(a: [Bid], b: [Bid], share: Int) {
  require a.size == b.size
  require every i in 0..a.size {
    a[i].photographer_id == b[i].photographer_id and (a[i].limit >= share) == (b[i].limit >= share)
  }

  claim payers(a, share) == payers(b, share)

  if a.size > 0 { same_payers(a[..a.size - 1], b[..b.size - 1], share) }
}

spec fn bids_look_alike(cost: Int, places: Int, a: [Bid], b: [Bid]) -> Bool {
  a.size == b.size and every i in 0..a.size {
    a[i].photographer_id == b[i].photographer_id
      and afford_the_same(cost, places, a[i].limit, b[i].limit)
  }
}

spec fn bidders(bids: [Bid]) -> [Text] { bids.map(bid => bid.photographer_id) }

spec fn payers(bids: [Bid], share: Int) -> [Text] {
  bidders(bids.filter(bid => bid.limit >= share))
}

// ## The rest of a reply

proof fn same_listings(a: State, b: State, user: User, now: Moment, rows: [(Text, Outing)]) {
  require look_alike(a, b, user.id, now), every (id, saved) in rows { a.outings.row(id) == saved }
  claim if board.listings(a, user, now, rows) returns x
      and board.listings(b, user, now, rows) returns y {
    identical(x, y)
  }

  if board.listings(a, user, now, rows) returns x and board.listings(b, user, now, rows) returns y {
    prove every i in 0..rows.size { identical(x[i], y[i]) } by {
      same_listing(a, b, user, now, x[i], y[i])
    }
  }
}

// This needs `is_true` to settle every field of a Listing.
proof fn same_listing(a: State, b: State, user: User, now: Moment, x: Listing, y: Listing) {
  require look_alike(a, b, user.id, now), x.id == y.id
  require board.is_true(a, user, now, x), board.is_true(b, user, now, y)
  claim identical(x, y)

  same_group(a, b, user.id, now, x.id)
}

proof fn same_offered_ids(a: State, b: State, user: User) {
  require have_same_turns(a, b)
  claim if board.offered_ids(a, user) returns x and board.offered_ids(b, user) returns y { x == y }

  if a.offers.all_with_key(it => it.photographer, user.id).keys() returns x
      and b.offers.all_with_key(it => it.photographer, user.id).keys() returns y {
    same_members_sorted(x, y, (p, q) => p < q)
  }
}

proof fn same_latest_turn(a: State, b: State, id: Text) {
  require have_same_turns(a, b)
  claim if offers.latest_turn(a, id) returns x and offers.latest_turn(b, id) returns y { x == y }
}

// Both States are taken to have these outings, as they do once a confirmation has saved its group.
proof fn same_offers_to_withdraw(a: State, b: State, saved: State, people: [Text]) {
  require have_same_turns(a, b)

  spec x = State { ..a, outings: saved.outings }
  spec y = State { ..b, outings: saved.outings }
  claim every id: Text {
    clashes.non_rider_offer_count(x, id, people) == clashes.non_rider_offer_count(y, id, people)
  }

  clashes.same_non_rider_offer_counts(x, y, people)
}
