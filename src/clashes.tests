// Outings that leave too close together for one person to go on both.
import tasks
import server/scenarios { TestClient, checkpoint, wait }
import ./account { joined }
import ./helpers {
  cancel, confirm, confirmation, mail_to, new_guide, offer, post, rider_names, shown,
}
import ./main { play }

with scenarios

data Rivals { gus: TestClient, lions: Text, hal: TestClient, cheetahs: Text }

// Ann and Bo would go on Gus's outing, and Ann and Cy on Hal's, for which Di is waiting.
fn rivals() -> Rivals {
  (gus, hal, ann) = (new_guide("gus"), new_guide("hal"), joined("ann"))
  (lions, cheetahs) = (post(gus, "Lions", places: 2), post(hal, "Cheetahs", places: 2))
  for person in [copy ann, joined("bo")] { offer(person, lions, 12_000) }
  for person in [ann, joined("cy"), joined("di")] { offer(person, cheetahs, 12_000) }
  Rivals { gus, lions, hal, cheetahs }
}

test "a confirmation withdraws its riders' clashing offers, and their mail says so" {
  play(() => {
    (Rivals { gus, lions, hal, cheetahs }, since) = (rivals(), checkpoint())
    loaded = confirmation(hal, cheetahs)
    expect rider_names(hal, cheetahs) == ["ann", "cy"]
    confirm(gus, lions)
    listing = shown(hal, cheetahs)
    expect (listing.offer_count, listing.share) == (2, some(12_000))
    expect rider_names(hal, cheetahs) == ["cy", "di"]
    wait(1m)
    expect ["ann", "bo"].map(name => mail_to(name, since).map(text => text.contains("Cheetahs")))
      == [[true], [false]]

    expect hal.send(loaded) fails e and e.message.starts_with("The group or its price has changed")
    confirm(hal, cheetahs)
    expect rider_names(hal, cheetahs) == ["cy", "di"]
  })
}

test "of two guides who confirm one person at once, just one succeeds" {
  play(() => {
    Rivals { gus, lions, hal, cheetahs } = rivals()
    racers = [gus.new_call(confirmation(gus, lions)), hal.new_call(confirmation(hal, cheetahs))]
    simulate(only: [], () => {
      is_saved = tasks.map_index(2, i => racers[i].send().status() < 300)
      expect is_saved[0] != is_saved[1]
      expect [lions, cheetahs].map(id => shown(gus, id).phase is :confirmed) == is_saved
    })
  })
}

test "outings clash if they leave less than 3 hours apart, until the booking is canceled" {
  play(() => {
    (gus, ann) = (new_guide("gus"), joined("ann"))
    ids = ["03:00", "03:01", "06:00", "08:59", "09:00"].map(at => post(gus, at, places: 2, at: at))
    for id in ids { offer(ann, id, 24_000) }
    confirm(gus, ids[2])
    expect ids.map(id => shown(ann, id).my_limit is not none) == [true, false, true, false, true]
    expect offer(ann, ids[3], 24_000) fails e and e.kind is :invalid

    cancel(gus, ids[2])
    expect shown(ann, ids[3]).my_limit is none
    offer(ann, ids[3], 24_000)
  })
}

test "a booking clashes across midnight, and only for those who are booked" {
  play(() => {
    (gus, ann, bo) = (new_guide("gus"), joined("ann"), joined("bo"))
    late = post(gus, "Leopards", places: 2, at: "23:00")
    [one, two] = ["01:00", "02:00"].map(at => post(gus, at, places: 2, day: 7, at: at)) else never
    offer(ann, late, 24_000)
    offer(bo, late, 100)
    confirm(gus, late)
    expect offer(ann, one, 24_000) fails e and e.kind is :invalid
    offer(ann, two, 24_000)
    offer(bo, one, 24_000)
  })
}
