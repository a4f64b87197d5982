// Finds who goes on an outing, and at what price. Nothing here knows about accounts or the store.
import ../share/money { Shillings, share_of }
import ../share/plan { Places }

// The most that one photographer would pay.
pub data Bid { photographer_id: Text, limit: Shillings }

// `riders` are the photographers' ids, in the order of their offers.
pub data Group { riders: List<Text>, share: Shillings }

// Returns the largest group that fits and can afford its share, or none if no group can. `bids` are
// in the order that they were made.
pub fn best_group(cost: Shillings, places: Places, bids: [Bid]) -> Group? {
  // No larger group could cover the cost, and if there's no group, then none at all could.
  claim every size in 1..=places {
    size <= (result?.riders.size else 0) or not could_cover(cost, size, bids)
  }

  claim if result is some(group) {
    // The group fits, and its share is the cost divided among them, rounded up.
    1 <= group.riders.size <= places
      and (group.share - 1) * group.riders.size < cost <= group.share * group.riders.size
  }

  // The riders are the earliest of those who can afford the share.
  claim if result is some(group) {
    bids
      .filter(bid => bid.limit >= group.share)
      .map(bid => bid.photographer_id)
      .starts_with(group.riders)
  }

  // Nobody is counted twice, unless they bid twice.
  claim if result is some(group) and are_distinct(bids.map(bid => bid.photographer_id)) {
    are_distinct(group.riders)
  }

  // Nobody is made to pay more than they said they would.
  claim if result is some(group) {
    every rider in group.riders {
      any bid in bids { bid.photographer_id == rider and bid.limit >= group.share }
    }
  }

  // Nobody who would pay the share is left behind for someone who offered later.
  claim if result is some(group) {
    every at, bid in bids {
      if bid.limit >= group.share and not group.riders.has(bid.photographer_id) {
        every rider in group.riders {
          any earlier in 0..at { bids[earlier].photographer_id == rider }
        }
      }
    }
  }

  // Nobody who would pay the share is left behind while a window is empty.
  claim if result is some(group) and group.riders.size < places {
    every bid in bids {
      bid.limit < group.share or group.riders.has(bid.photographer_id)
    }
  }

  // Every size is tried, since four may afford their share where neither three nor five can.
  for size in reverse 1..=places {
    invariant every larger in size + 1..=places { not could_cover(cost, larger, bids) }

    share = share_of(cost, size)
    var riders = bids.filter(bid => bid.limit >= share).map(bid => bid.photographer_id)
    proof count_same(bids, bid => bid.limit >= share, bid => bid.limit * size >= cost)
    if riders.size >= size {
      // If a window is empty and anyone were cut off here, then one more could have gone.
      proof one_more_costs_no_more(cost, size, bids)
      prove if size < places { not could_cover(cost, size + 1, bids) }
      prove riders.size == bids.count(bid => bid.limit * size >= cost)
      prove size == places or riders.size == size
      riders.truncate(size)
      return Group { riders, share }
    }
  }

  none
}

pub spec fn are_distinct(ids: [Text]) -> Bool {
  every j in 0..ids.size {
    every i in 0..j { ids[i] != ids[j] }
  }
}

// Whether `size` of these photographers could cover the cost by all paying the same.
pub spec fn could_cover(cost: Int, size: Int, bids: [Bid]) -> Bool {
  bids.count(bid => bid.limit * size >= cost) >= size
}

proof fn one_more_costs_no_more(cost: Int, size: Int, bids: [Bid]) {
  claim bids.count(bid => bid.limit * size >= cost)
    <= bids.count(bid => bid.limit * (size + 1) >= cost)

  if bids.size > 0 { one_more_costs_no_more(cost, size, bids[1..]) }
}
