import tasks
import server/scenarios { checkpoint, set_peer, wait }
import ./account { joined, signed_in }
import ./helpers {
  Party, ask_to_leave, booked, cancel, confirm, leavers, mail_to, new_guide, party, shown,
  take_back,
}
import ./main { play }

with scenarios

// Ann and Bo are booked on Gus's outing, which has 3 places and leaves in 18 hours.
fn two_booked() -> Party {
  everyone = party([12_000, 12_000], places: 3, day: 2)
  confirm(everyone.gus, everyone.id)
  wait(1m)
  everyone
}

test "everyone sees how many places can be had, but only the guide and its owner see a request" {
  play(() => {
    Party { id, gus, ann, bo, cy } = two_booked()
    everyone = [gus, bo, ann, cy, signed_in("admin")]
    expect shown(ann, id).standby?.places == 1
    ask_to_leave(bo, id)
    expect everyone.all(person => shown(person, id).standby?.places == 2)
    expect everyone.map(person => leavers(person, id)) == [["bo"], ["bo"], [], [], []]
    expect (shown(bo, id).standing, shown(bo, id).share) == (:going, some(12_000))
    take_back(bo, id)
    expect shown(ann, id).standby?.places == 1 and leavers(gus, id).is_empty()
  })
}

test "a request that stands keeps its place, and each new one mails the guide" {
  play(() => {
    (Party { id, gus, ann, bo, .. }, since) = (two_booked(), checkpoint())
    for rider in [bo, ann, bo] { ask_to_leave(rider, id) }
    wait(1m)
    expect leavers(gus, id) == ["bo", "ann"] and mail_to("gus", since).size == 2
    take_back(bo, id)
    ask_to_leave(bo, id)
    wait(1m)
    expect leavers(gus, id) == ["ann", "bo"] and since.outgoing_calls("MAIL").size == 3
    expect mail_to("gus", since)[2]
      == "bo has asked to leave “Lions” on 2 March 2027 at 06:00 EAT. They stay booked, and owe their share, until you confirm someone in their place.\n\nhttps://app.example/outings/{id}\n"
  })
}

test "only a rider can ask to leave, and only until departure or a cancellation" {
  play(() => {
    Party { id, gus, ann, bo, cy } = two_booked()
    for other in [copy gus, cy, signed_in("admin")] {
      expect ask_to_leave(other, id) fails e and e.message == "You aren't booked on this outing."
    }

    ask_to_leave(bo, id)
    if each(true, false) { wait(18h) } else { cancel(gus, id) }
    expect ask_to_leave(ann, id) fails e and e.kind is :invalid
    expect take_back(bo, id) fails e and e.kind is :invalid
    expect shown(ann, id).standby is none and leavers(gus, id).is_empty()
  })
}

test "a delayed mail doesn't tell the guide of a request that no longer stands" {
  play(() => {
    Party { id, ann, bo, .. } = two_booked()
    set_peer("smtp", :down, optional: true)
    for rider in [ann, bo] { ask_to_leave(rider, id) }
    take_back(ann, id)
    since = checkpoint()
    set_peer("smtp", :ok)
    wait(1h)
    expect mail_to("gus", since).map(text => text.starts_with("bo has asked")) == [true]
  })
}

test "of two riders who ask at once, both requests stand" {
  play(() => {
    (gus, riders) = (new_guide("gus"), ["ann", "bo"].map(name => joined(name)))
    id = booked(gus, riders, 12_000, places: 3)
    wait(1m)
    simulate(only: [], () => {
      _ = tasks.map_index(2, i => ask_to_leave(riders[i], id))
      expect leavers(gus, id).sorted() == ["ann", "bo"]
    })
  })
}
