// The proof that a new offer or a raised limit takes nobody's place.
part of offers

// `after` differs from `before` by one offer, which is new or no lower. It either had a place in
// line and keeps it, or had none, and goes last if it has one now.
spec fn is_offer_or_raise(before: State, after: State, id: Str, person: Str, terms: Terms) -> Bool {
  offer = after.offers.row((id, person)) else return false
  before.outings.row(id)?.terms == terms
    and only_offer_changed(before, after, (id, person))
    and match before.offers.row((id, person)) {
      none => is_last(before, id, offer.turn)
      some(earlier) => limits.limit_of(earlier) <= limits.limit_of(offer)
        and if holds_place(terms, earlier) {
          offer.turn == earlier.turn
        } else {
          not holds_place(terms, offer) or is_last(before, id, offer.turn)
        }
    }
}

proof fn nobody_is_displaced(before: State, after: State, id: Str, person: Str, terms: Terms) {
  require before.has_no_ties(), is_offer_or_raise(before, after, id, person, terms)
  claim all_still_go(before, after, id)

  if limits.current_group(before, id) returns some(group)
      and limits.current_group(after, id) returns found
      and before.outings.row(id)?.room() returns some(room) {
    // The old group can still afford its share, so the new one is no smaller, and no dearer.
    group_is_as_large(after, id, room, group.riders)
    if found is some(next) {
      prove next.riders.size >= group.riders.size
      prove next.share <= group.share

      // If a rider were left out, a full vehicle would be ahead of them. All of those would have
      // been ahead of them before too, so the old group couldn't have had room for that rider.
      prove every rider in group.riders { next.riders.has(rider) } by {
        if not next.riders.has(rider) {
          prove limits.is_left_behind(after, id, next, rider)
            and next.riders.size == room.vacancies()
          prove before.offers.row((id, rider)) is some(own) and holds_place(terms, own)
          prove every other in next.riders {
            after.offers.row((id, other)) is some(offer)
              and holds_place(terms, offer)
              and offer.turn <= limits.turn_of(before, id, rider)
          }

          group_is_as_large(before, id, room, next.riders)
          prove group.riders.size == room.vacancies() and group.share == next.share
          prove every other in next.riders { group.riders.has(other) }
          pigeonhole(next.riders, other => other, group.riders)
        }
      }
    }
  }
}

// If these newcomers fit and could cover the cost, the group is no smaller.
proof fn group_is_as_large(db: State, id: Str, room: Room, people: [Text]) {
  require db.outings.row(id) is some(outing) and identical(outing.room(), room)
  require grouping.are_distinct(people), 1 <= people.size <= room.vacancies()
  require every person in people {
    db.offers.row((id, person)) is some(offer)
      and not db.has_rider(id, person)
      and limits.limit_of(offer) * room.size_with(people.size) >= room.cost
  }

  claim if limits.current_group(db, id) returns found { (found?.riders.size else 0) >= people.size }

  if limits.bids_on(db, id) returns bids {
    size = room.size_with(people.size)
    able = bids.filter(bid => bid.limit * size >= room.cost)
    pigeonhole(people, person => person, able.map(bid => bid.photographer_id))
    prove grouping.able_count(room.cost, size, bids) >= people.size
    prove grouping.could_cover(room, people.size, bids)
    prove if grouping.best_group(room, bids) returns found {
      (found?.riders.size else 0) >= people.size
    }
  }
}
