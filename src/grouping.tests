// The photographers are numbered from 0, in the order of their offers.
fn bids_of(limits: [Int]) -> List<Bid> {
  List.filled_by(limits.size, i => Bid { photographer_id: "{i}", limit: limits[i] })
}

fn outcome(cost: Int, places: Int, limits: [Int], booked: Int = 0, leaving: Int = 0) -> Text {
  group = best_group(Room { cost, places, booked, leaving }, bids_of(limits)) else return "nobody"
  "{group.riders.join(" ")} at {group.share}"
}

test "nobody goes until some group can cover the cost" {
  expect outcome(900, 3, []) == "nobody"
  expect outcome(900, 3, [899, 449, 299]) == "nobody"
  expect outcome(900, 3, [900, 449, 299]) == "0 at 900"
}

test "a group can work though no smaller one does" {
  expect outcome(1_200, 6, [300, 300, 300]) == "nobody"
  expect outcome(1_200, 6, [300, 300, 300, 300, 239]) == "0 1 2 3 at 300"
}

test "a share is rounded up, even if that leaves someone out" {
  expect outcome(1_000, 3, [500, 333, 500]) == "0 2 at 500"
  expect outcome(1_000, 3, [500, 334, 500]) == "0 1 2 at 334"
}

test "when too many can afford it, earlier offers go, and not higher ones" {
  expect outcome(600, 2, [299, 300, 300, 9_000]) == "1 2 at 300"
}

test "the extremes of cost and places" {
  expect outcome(1, 3, [1, 1, 1, 1]) == "0 1 2 at 1"
  expect outcome(100_000_000, 1, [99_999_999, 100_000_000]) == "1 at 100000000"
  expect outcome(100_000_000, 30, List.filled(31, 3_333_334)).ends_with("28 29 at 3333334")
}

test "newcomers replace those who are leaving before they lower the share" {
  expect outcome(24_000, 4, [8_000], booked: 2) == "0 at 8000"
  expect outcome(24_000, 4, [8_000], booked: 2, leaving: 1) == "nobody"
  expect outcome(24_000, 4, [8_000, 8_000], booked: 2, leaving: 1) == "0 1 at 8000"
  expect outcome(24_000, 4, [8_000, 8_000, 6_000], booked: 2, leaving: 1) == "0 1 2 at 6000"
  expect outcome(24_000, 4, [8_000, 8_000, 6_000], booked: 2) == "0 1 at 6000"
  expect outcome(24_000, 3, [8_000], booked: 3, leaving: 2) == "0 at 8000"
  expect outcome(24_000, 3, [24_000], booked: 3) == "nobody"
}

// Tries every set of photographers. Of those that work, it keeps the largest, and then the one
// whose offers come first.
fn slow_outcome(cost: Int, places: Int, limits: [Int], booked: Int = 0, leaving: Int = 0) -> Text {
  var best = List<Int>(), best_share = 0
  for set in 1..(1 << limits.size) {
    people = List.filled_by(limits.size, i => i).filter(i => ((set >> i) & 1) == 1)
    var size = booked, to_replace = leaving, share = 0
    for _ in people {
      if to_replace > 0 { to_replace -= 1 } else { size += 1 }
    }

    while share * size < cost { share += 1 }
    if size > places or people.any(i => limits[i] < share) { continue }
    if people.size > best.size or (people.size == best.size and people < best) {
      (best, best_share) = (people, share)
    }
  }

  if best.is_empty() { "nobody" } else { "{best.map(i => "{i}").join(" ")} at {best_share}" }
}

type SmallCost = Int where 1 <= it <= 60
type SmallLimit = Int where 1 <= it <= 30
type FewPlaces = Int where 1 <= it <= 6
type FewLimits = List<SmallLimit> where it.size <= 8

test "it agrees with trying every set of photographers" (
  cost: SmallCost,
  places: FewPlaces,
  drawn: FewLimits,
) {
  limits = drawn.map(limit => Int(limit))
  expect outcome(cost, places, limits) == slow_outcome(cost, places, limits)
}

// Returns each way that a vehicle can have riders, as how many are booked and are leaving.
fn bookings(places: Int) -> List<(Int, Int)> {
  var all = List<(Int, Int)>()
  for booked in 1..=places {
    for leaving in 0..=booked { all.push((booked, leaving)) }
  }

  all
}

test "it agrees with trying every set of newcomers to a confirmed group" (
  cost: SmallCost,
  places: FewPlaces,
  drawn: FewLimits,
) {
  limits = drawn.map(limit => Int(limit))
  for (booked, leaving) in bookings(places) {
    expect outcome(cost, places, limits, booked, leaving)
      == slow_outcome(cost, places, limits, booked, leaving)
  }
}

// The page tells someone who is outside a group that this limit would get them in.
test "while a window is empty, the share for one more is enough to go" (
  cost: SmallCost,
  places: FewPlaces,
  drawn: FewLimits,
  raise: u8,
) {
  var bids = bids_of(drawn.map(limit => Int(limit)) + [1])
  group = best_group(Room { cost, places }, bids) else return
  if group.riders.size == places { return }
  for i in 0..bids.size {
    if group.riders.has("{i}") { continue }
    var raised = copy bids
    raised[i].limit = share_of(cost, group.riders.size + 1) + raise
    expect best_group(Room { cost, places }, raised)?.riders.has("{i}") == true
  }
}

// Likewise for someone on standby, whom the page tells the entry share. Raising a limit may send it
// to the end of the line.
test "the entry share is enough to join while a place is left, and else to wait" (
  cost: SmallCost,
  places: FewPlaces,
  drawn: FewLimits,
  raise: u8,
) {
  bids = bids_of(drawn.map(limit => Int(limit)) + [1])
  for (booked, leaving) in bookings(places) {
    room = Room { cost, places, booked, leaving }
    joining = best_group(room, bids)?.riders else []
    has_place = joining.size < room.vacancies()
    for i, bid in bids {
      if joining.has(bid.photographer_id) { continue }
      expect not has_place or bid.limit < room.entry_share(joining.size)
      var raised = copy bids
      raised[i].limit = room.entry_share(joining.size) + raise
      if bid.limit * places < cost { raised.push(raised.remove(i)) }
      expect (best_group(room, raised)?.riders.has("{i}") == true) == has_place
    }
  }
}
