// Finds who goes on an outing, and at what price. Nothing here knows about accounts or the store.
import ../share/money { Shillings, share_of }
import ../share/plan { Places }

// The most that one photographer would pay.
pub data Bid { photographer_id: Text, limit: Shillings }

// `riders` are the photographers' ids, in the order of their offers.
pub data Group { riders: List<Text>, share: Shillings }

// The vehicle as newcomers find it. `leaving` of those who are `booked` have asked to leave. Until
// an outing is confirmed, everyone is a newcomer.
pub data Room { cost: Shillings, places: Places, booked: Int = 0, leaving: Int = 0 }
  where 0 <= leaving <= booked <= places

// How many places can be had.
pub fn Room.vacancies(self) -> Int { @places - @booked + @leaving }

// How many would ride. Newcomers replace those who are leaving before they fill empty windows.
pub fn Room.size_with(self, newcomers: Int) -> Int {
  claim result == @booked - min(newcomers, @leaving) + newcomers

  max(@booked, @booked - @leaving + newcomers)
}

// The share once one more has joined these newcomers, or a full vehicle's if there's no place. A
// limit of this much gets anyone else in, or else a place in line. It says nothing of any limit.
pub fn Room.entry_share(self, newcomers: Int) -> Shillings {
  share_of(@cost, min(@size_with(newcomers + 1), @places))
}

// Returns the most newcomers who fit and can afford the share, or none if that's nobody. `bids` are
// in the order that they were made.
pub fn best_group(room: Room, bids: [Bid]) -> Group? {
  // No more of them could cover the cost, and if there's no group, then none at all could.
  claim every count in 1..=room.vacancies() {
    count <= (result?.riders.size else 0) or not could_cover(room, count, bids)
  }

  claim if result is some(group) {
    // They fit, and the share is the cost divided among all who would ride, rounded up.
    size = room.size_with(group.riders.size)
    1 <= group.riders.size <= room.vacancies()
      and size <= room.places
      and (group.share - 1) * size < room.cost <= group.share * size
  }

  // The riders are the earliest of those who can afford the share.
  claim if result is some(group) {
    bids
      .filter(bid => bid.limit >= group.share)
      .map(bid => bid.photographer_id)
      .starts_with(group.riders)
  }

  // Nobody is counted twice, unless they bid twice.
  claim if result is some(group) and are_distinct(bids.map(bid => bid.photographer_id)) {
    are_distinct(group.riders)
  }

  // Nobody is made to pay more than they said they would.
  claim if result is some(group) {
    every rider in group.riders {
      any bid in bids { bid.photographer_id == rider and bid.limit >= group.share }
    }
  }

  // Nobody who would pay the share is left behind for someone who offered later.
  claim if result is some(group) {
    every at, bid in bids {
      if bid.limit >= group.share and not group.riders.has(bid.photographer_id) {
        every rider in group.riders {
          any earlier in 0..at { bids[earlier].photographer_id == rider }
        }
      }
    }
  }

  // Nobody who would pay the share is left behind while a place can be had.
  claim if result is some(group) and group.riders.size < room.vacancies() {
    every bid in bids {
      bid.limit < group.share or group.riders.has(bid.photographer_id)
    }
  }

  // Every count is tried, since four may afford their share where neither three nor five can.
  for count in reverse 1..=room.vacancies() {
    invariant every more in count + 1..=room.vacancies() { not could_cover(room, more, bids) }

    size = room.size_with(count)
    share = share_of(room.cost, size)
    var riders = bids.filter(bid => bid.limit >= share).map(bid => bid.photographer_id)
    proof count_same(bids, bid => bid.limit >= share, bid => bid.limit * size >= room.cost)
    if riders.size >= count {
      // If a place were left and anyone were cut off here, then one more could have gone.
      proof more_cost_no_more(room.cost, size, room.size_with(count + 1), bids)
      prove if count < room.vacancies() { not could_cover(room, count + 1, bids) }
      prove riders.size == able_count(room.cost, size, bids)
      prove count == room.vacancies() or riders.size == count
      riders.truncate(count)
      return Group { riders, share }
    }
  }

  none
}

pub spec fn are_distinct(ids: [Text]) -> Bool {
  every j in 0..ids.size {
    every i in 0..j { ids[i] != ids[j] }
  }
}

// Whether `count` of these photographers could join, with all who ride paying the same.
pub spec fn could_cover(room: Room, count: Int, bids: [Bid]) -> Bool {
  able_count(room.cost, room.size_with(count), bids) >= count
}

// How many of them could afford their share if `size` rode.
pub spec fn able_count(cost: Int, size: Int, bids: [Bid]) -> Int {
  bids.count(bid => bid.limit * size >= cost)
}

proof fn more_cost_no_more(cost: Int, size: Int, larger: Int, bids: [Bid]) {
  require size <= larger
  claim able_count(cost, size, bids) <= able_count(cost, larger, bids)

  if bids.size > 0 { more_cost_no_more(cost, size, larger, bids[1..]) }
}
