// Confirming an outing, by calling the server directly.
import calls { Edit, Seen }
import tasks
import server/scenarios { wait }
import ./account { signed_in }
import ./board
import ./grouping { Group }
import ./guiding
import ./helpers {
  Party, confirm, confirmation, new_guide, offer, party, post, rider_names, shown, withdraw,
}
import ./main { play }
import ./offers

with scenarios

// Ann and Bo would go on Gus's outing at 6,000 each. Cy hasn't offered.
fn two_would_go(places: Int) -> Party { party([6_000, 7_000], cost: 12_000, places: places) }

test "confirming fixes the group and its price, and closes its riders' offers" {
  play(() => {
    Party { id, gus, ann, cy, .. } = two_would_go(places: 3)
    confirm(gus, id)
    refusal = "This outing has already been confirmed."
    offer(cy, id, 9_000)
    expect offer(ann, id, 1) fails e and e.message == refusal
    expect withdraw(ann, id) fails e and e.message == refusal
    expect confirm(gus, id) fails e and e.message == refusal

    wait(7 * 24h)
    listing = shown(ann, id)
    expect (listing.phase, listing.standing, listing.share) == (:confirmed, :going, some(6_000))
  })
}

test "photographers only learn who goes once they're confirmed to go together" {
  play(() => {
    Party { id, gus, ann, cy, .. } = two_would_go(places: 2)
    offer(cy, id, 9_000)
    expect rider_names(gus, id) == ["ann", "bo"]
    expect ann.send(Server.board.outing(id)).group is none and rider_names(ann, id).is_empty()
    confirm(gus, id)
    expect rider_names(ann, id) == ["ann", "bo"]
    expect rider_names(cy, id).is_empty() and rider_names(signed_in("admin"), id).is_empty()
  })
}

test "a confirmation fails if someone has joined the group, or left it" {
  play(() => {
    Party { id, gus, ann, cy, .. } = two_would_go(places: 3)
    stale = confirmation(gus, id)
    if each(true, false) { offer(cy, id, 4_000) } else { withdraw(ann, id) }
    expect gus.send(stale) fails e and e.message.starts_with("The group or its price has changed")
    expect shown(gus, id).phase is :open
  })
}

test "a confirmation fails if one rider has replaced another, at the same price" {
  play(() => {
    Party { id, gus, ann, cy, .. } = two_would_go(places: 2)
    offer(cy, id, 6_000)
    stale = confirmation(gus, id)
    offer(ann, id, 5_999)
    expect gus.send(stale) fails e and e.code == "changed_elsewhere"
    confirm(gus, id)
    expect rider_names(gus, id) == ["bo", "cy"]
  })
}

test "offers that leave the group as it was don't stop a confirmation" {
  play(() => {
    Party { id, gus, ann, cy, .. } = two_would_go(places: 3)
    loaded = confirmation(gus, id)
    offer(cy, id, 3_999)
    offer(ann, id, 8_000)
    gus.send(loaded)
  })
}

test "a guide can't name a price of their own" {
  play(() => {
    Party { id, gus, .. } = two_would_go(places: 3)
    group = gus.send(Server.board.outing(id)).group else never
    forged = Seen.of(some(Group { ..group, share: each(5_999, 6_001) }))
    expect gus.send(Server.guiding.confirm(id, forged)) fails e and e.code == "changed_elsewhere"
  })
}

test "only its guide can confirm an outing, and only with a group, before its time" {
  play(() => {
    Party { id, gus, ann, .. } = two_would_go(places: 3)
    loaded = confirmation(gus, id)
    for other in [ann, new_guide("hal"), signed_in("admin")] {
      expect other.send(loaded) fails e and e.message == "Only this outing's guide can do that."
    }

    expect confirm(gus, post(gus, "Owls")) fails e
      and e.message == "No group can cover the cost yet."
    wait(5 * 24h)
    expect gus.send(loaded) fails e and e.message == "This outing's time has passed."
  })
}

test "of a confirmation and a lowered limit that race, exactly one is saved" {
  play(() => {
    Party { id, gus, ann, .. } = two_would_go(places: 3)
    terms = Seen.of(shown(ann, id).terms)
    lowering = Server.offers.set_limit(id, terms, Edit.of(some(6_000), some(5_000)))
    racers = [gus.new_call(confirmation(gus, id)), ann.new_call(lowering)]
    simulate(only: [], () => {
      is_saved = tasks.map_index(2, i => racers[i].send().status() < 300)
      listing = shown(ann, id)
      expect is_saved[0] != is_saved[1]
      expect (listing.phase is :confirmed) == is_saved[0]
      expect listing.my_limit == if is_saved[0] { 6_000 } else { 5_000 }
    })
  })
}

test "a confirmation that's sent again after a crash or a disk failure succeeds" {
  play(() => {
    Party { id, gus, ann, .. } = two_would_go(places: 3)
    (loaded, same_call) = (confirmation(gus, id), gus.with_header("idempotency-key", "confirm"))
    _ = simulate(() => same_call.post_call(loaded))
    same_call.send(loaded)
    expect rider_names(ann, id) == ["ann", "bo"]
  })
}
