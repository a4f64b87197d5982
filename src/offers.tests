import tasks
import server/scenarios { anonymous, kill, start, wait }
import ./account { joined, signed_in }
import ./helpers { confirm, new_guide, offer, plan_for, post, shown, standings, update, withdraw }
import ./main { play }
import ./people { invited }

with scenarios

test "each person is told whether they would go, and at what share" {
  play(() => {
    id = post(new_guide("gus"), "Lions", cost: 10_000, places: 3)
    people = ["ann", "bo", "cy", "di", "ed"].map(name => joined(name))
    offer(people[0], id, 3_333)
    offer(people[1], id, 5_000)
    expect standings(people[..3], id) == [:no_group, :no_group, :no_offer]
    expect shown(people[2], id).share is none

    offer(people[2], id, 5_000)
    expect standings(people[..3], id) == [:priced_out, :going, :going]
    expect shown(people[0], id).share == 5_000

    offer(people[3], id, 3_334)
    offer(people[4], id, 3_334)
    expect standings(people, id) == [:priced_out, :going, :going, :going, :waiting]
    listing = shown(people[4], id)
    expect (listing.share, listing.group_size, listing.offer_count) == (some(3_334), 3, 5)
  })
}

test "an offer keeps its place when it's changed, and loses it when it's withdrawn" {
  play(() => {
    id = post(new_guide("gus"), "Lions", cost: 500, places: 1)

    // Bo joins first and offers second, so the order of accounts would give a different answer.
    (bo, ann) = (joined("bo"), joined("ann"))
    offer(ann, id, 600)
    offer(bo, id, 900)
    offer(ann, id, 500)
    expect standings([ann, bo], id) == [:going, :waiting]

    withdraw(ann, id)
    expect standings([ann, bo], id) == [:no_offer, :going]
    kill()
    start([])
    offer(ann, id, 500)
    expect standings([ann, bo], id) == [:waiting, :going]
  })
}

test "a new offer goes last even if its id doesn't sort last" {
  var db = State {}
  expect last_turn(db, "lions", "5") == "5"
  db.offers.put(("lions", "ann"), Offer { turn: "7", limit: Private("ann", 50) })
  expect ["5", "7", "8"].map(id => last_turn(db, "lions", id)) == ["70", "70", "8"]
  expect last_turn(db, "owls", "5") == "5"
}

test "of five who offer at once for three places, exactly three go" {
  play(() => {
    gus = new_guide("gus")
    id = post(gus, "Lions", cost: 900, places: 3)
    people = ["ann", "bo", "cy", "di", "ed"].map(name => joined(name))
    simulate(only: [], () => {
      _ = tasks.map_index(people.size, i => offer(people[i], id, 300))
      told = standings(people, id)
      expect (told.count(it => it is :going), told.count(it => it is :waiting)) == (3, 2)
    })
  })
}

test "an offer counts only for its own outing" {
  play(() => {
    (gus, ann) = (new_guide("gus"), joined("ann"))
    (lions, owls) = (post(gus, "Lions"), post(gus, "Owls"))
    offer(ann, lions, 24_000)
    listing = shown(ann, owls)
    expect (listing.standing, listing.offer_count, listing.group_size) == (:no_offer, 0, 0)
  })
}

test "a request that arrives late doesn't undo a newer limit" {
  play(() => {
    (id, ann) = (post(new_guide("gus"), "Lions"), joined("ann"))
    terms = Seen.of(shown(ann, id).terms)
    offer(ann, id, 6_000)
    expect ann.send(Server.offers.set_limit(id, terms, Edit.of(none, some(9_000)))) fails e
      and e.code == "changed_elsewhere"
    expect ann.send(Server.offers.withdraw(id, Seen.of(some(5_000)))) fails e
      and e.code == "changed_elsewhere"
    expect shown(ann, id).my_limit == 6_000
  })
}

test "an offer is refused if the terms have changed since they were shown" {
  play(() => {
    (gus, ann) = (new_guide("gus"), joined("ann"))
    id = post(gus, "Lions")
    stale = Server.offers.set_limit(id, Seen.of(shown(ann, id).terms), Edit.of(none, some(9_000)))
    update(gus, id, plan_for("Lions", day: 7))
    expect ann.send(stale) fails e and e.message.starts_with("The guide has changed")
  })
}

test "a visitor can't offer, and a guide can only offer on another's outing" {
  play(() => {
    (gus, hal) = (new_guide("gus"), new_guide("hal"))
    id = post(gus, "Lions")
    offering =
      Server.offers.set_limit(id, Seen.of(shown(gus, id).terms), Edit.of(none, some(9_000)))
    expect anonymous().send(offering) fails e and e.kind is :signed_out
    expect gus.send(offering) fails e and e.message == "You can't offer on your own outing."
    expect hal.send(offering) == 9_000
  })
}

test "offers close when the outing was due to leave" {
  play(() => {
    (id, ann) = (post(new_guide("gus"), "Owls", day: 2), joined("ann"))
    wait(17h + 55m)
    offer(ann, id, 9_000)
    wait(5m)
    expect offer(ann, id, 8_000) fails e and e.message.contains("time has passed")
    expect withdraw(ann, id) fails e and e.message.contains("time has passed")
  })
}

test "disabling someone withdraws their open offers, and leaves their bookings" {
  play(() => {
    (gus, (ann, ann_id), bo) = (new_guide("gus"), invited("ann"), joined("bo"))
    (open, booked) = (post(gus, "Lions", cost: 900), post(gus, "Owls", cost: 900, day: 7))
    for id in [open, booked] {
      offer(ann, id, 900)
      offer(bo, id, 900)
    }

    confirm(gus, booked)
    signed_in("admin").send(Server.people.set_disabled(ann_id, true))
    expect (shown(bo, open).share, shown(bo, booked).share) == (some(900), some(450))
  })
}

test "a limit below the lowest share holds no place, and raising it joins the end of the line" {
  play(() => {
    id = post(new_guide("gus"), "Lions", places: 2)
    people = ["ann", "bo", "cy"].map(name => joined(name))
    for i, limit in [each(1, 11_999), 12_000, 12_000] { offer(people[i], id, limit) }
    offer(people[0], id, 12_000)
    expect standings(people, id) == [:waiting, :going, :going]
    offer(people[1], id, 20_000)
    expect standings(people, id) == [:waiting, :going, :going]
    offer(people[1], id, 11_999)
    expect standings(people, id) == [:going, :priced_out, :going]
    offer(people[1], id, 12_000)
    expect standings(people, id) == [:going, :waiting, :going]
  })
}

test "the lowest share that holds a place is rounded up" {
  play(() => {
    id = post(new_guide("gus"), "Lions", cost: 25_000, places: 3)
    (people, anns_limit) = (["ann", "bo", "cy", "di"].map(name => joined(name)), each(8_334, 8_333))
    for i, limit in [anns_limit, 12_500, 12_500, 25_000] { offer(people[i], id, limit) }
    before = standings(people, id)
    expect shown(people[1], id).share == 8_334
    offer(people[0], id, 9_000)
    if anns_limit == 8_334 {
      expect before == [:going, :going, :going, :waiting] and standings(people, id) == before
    } else {
      expect before == [:priced_out, :going, :going, :going]
      expect standings(people, id) == [:waiting, :going, :going, :going]
    }

    expect shown(people[1], id).share == 8_334
  })
}
