// A guide moves an outing's time.
import calls { Edit, Seen }
import server/scenarios { Checkpoint, TestClient, checkpoint, kill, set_peer, start, wait }
import ./account { joined, signed_in }
import ./board
import ./helpers {
  approve, ask_to_leave, cancel, confirm, full_outing, leavers, mail_to, move, new_guide, offer,
  plan_for, post, proposed, rider_names, shown, subjects_to, tick, time_of, update, wait_until,
  withdraw,
}
import ./main { play }
import ./offers

with scenarios

const has_passed = "This outing's time has passed."
const new_time = "Your outing's time has changed"

test "a move keeps the line, and an offer from a screen with the old time fails" {
  play(() => {
    ((gus, id), di) = (full_outing(), joined("di"))
    stale = Server.offers.set_limit(id, Seen.of(shown(di, id).terms), Edit.of(none, some(12_000)))
    since = checkpoint()
    move(gus, id, "07:30")
    wait(1m)
    expect since.outgoing_calls("").size == 3
    for name in ["ann", "bo", "cy"] {
      expect subjects_to(name, since) == [new_time]
      expect mail_to(name, since) == [
        "“Lions” on 6 March 2027 has a new time. Its old time was 06:00 EAT.\nIt leaves at 07:30 EAT. Meeting point: Talek Gate\n\nhttps://app.example/outings/{id}\n",
      ]
    }

    expect time_of(di, id) == "07:30"
    expect rider_names(gus, id) == ["ann", "bo"] and shown(gus, id).share == 12_000
    expect shown(signed_in("cy"), id).standing is :waiting

    expect di.send(stale) fails e and e.message.starts_with("The guide has changed")
    offer(di, id, 12_000)
    withdraw(signed_in("ann"), id)
    expect rider_names(gus, id) == ["bo", "cy"]
  })
}

test "a move keeps the group, the ticks and the proposal, and standby closes at the new time" {
  play(() => {
    ((gus, id), ann) = (full_outing(), signed_in("ann"))
    _ = post(new_guide("hal"), "Cheetahs", at: "10:00")
    confirm(gus, id)
    tick(gus, id, "ann")
    ask_to_leave(signed_in("bo"), id)
    wait(1m)
    since = checkpoint()
    move(gus, id, "15:00")
    wait(1m)
    expect ["ann", "bo", "cy"].all(name => subjects_to(name, since) == [new_time])

    kill()
    start([])
    expect ann.send(Server.board.upcoming()).map(it => it.description.title)
      == ["Cheetahs", "Lions"]
    expect ann.send(Server.board.outing(id)).paid_ids.size == 1
    expect leavers(gus, id) == ["bo"] and proposed(gus, id) == "cy for bo at 12000"

    wait_until("14:59")
    approve(gus, id)
    expect rider_names(gus, id) == ["ann", "cy"]
    wait_until("15:00")
    expect subjects_to("cy", since) == [new_time, "You're booked, for KSh 12,000"]
    expect mail_to("cy", since)[1].contains("It leaves at 15:00 EAT.")
    expect ask_to_leave(ann, id) fails e and e.message == has_passed
  })
}

test "an outing is only moved to a time that's still to come, and until it's due to leave" {
  play(() => {
    ((gus, id), is_confirmed) = (full_outing(names: ["ann", "bo"]), each(false, true))
    wait_until("05:00")
    for at in ["04:30", "05:00"] {
      expect move(gus, id, at) fails e and e.message == "Choose a time that's still to come."
    }

    move(gus, id, "05:30")
    wait_until("05:15")
    if is_confirmed { confirm(gus, id) }
    wait_until("05:30")
    expect move(gus, id, "08:00") fails e and e.message == has_passed
    if is_confirmed {
      var plan = plan_for("Lions", places: 2, at: "05:30")
      plan.description.notes = "We're on the road."
      update(gus, id, plan)
      expect shown(gus, id).description.notes == "We're on the road."
    } else {
      expect shown(gus, id).phase is :lapsed
      expect confirm(gus, id) fails e and e.message == has_passed
    }
  })
}

test "only its guide moves an outing, never with its day, cost or places, nor once it's canceled" {
  play(() => {
    ((gus, id), hal) = (full_outing(names: ["ann", "bo"]), new_guide("hal"))
    if each(false, true) { confirm(gus, id) }
    wait(1m)
    since = checkpoint()
    for (cost, places, day) in [(20_000, 2, 6), (24_000, 3, 6), (24_000, 2, 7)] {
      expect update(gus, id, plan_for("Leopards", cost, places, day, "07:00")) fails e
        and e.message == "Someone has made an offer, so the day, cost and places can't change."
    }

    for other in [signed_in("ann"), hal, signed_in("admin")] {
      expect move(other, id, "07:00") fails e and e.kind is :forbidden
    }

    expect (shown(gus, id).description.title, time_of(gus, id)) == ("Lions", "06:00")
    update(gus, id, plan_for("Leopards", places: 2))
    wait(1m)
    expect since.outgoing_calls("").is_empty()

    cancel(gus, id)
    expect move(gus, id, "07:00") fails e and e.message == "This outing has been canceled."
  })
}

test "an edit of the time and the meeting point sends both mails to riders, and one to standby" {
  play(() => {
    (gus, id) = full_outing(names: ["ann", "bo", "cy", "di"])
    confirm(gus, id)
    ask_to_leave(signed_in("bo"), id)
    approve(gus, id)
    wait(1m)
    since = checkpoint()
    var plan = plan_for("Lions", places: 2, at: "06:30")
    plan.description.meeting_point = "Sekenani Gate"
    update(gus, id, plan)
    wait(1m)
    both: List<Text> = ["Your meeting point has changed", new_time]
    expect ["ann", "bo", "cy", "di"].map(name => subjects_to(name, since).sorted())
      == [both, [], both, [new_time]]
    expect since.outgoing_calls("")
        .map(call => call.body.contains("It leaves at 06:30 EAT. Meeting point: Sekenani Gate"))
      == List.filled(5, true)
  })
}

// Ann and Bo are booked and Cy is on standby. They've had their mail, and now the relay is down.
fn confirmed_with_no_relay() -> (TestClient, Text, Checkpoint) {
  (gus, id) = full_outing()
  confirm(gus, id)
  wait(1m)
  set_peer("smtp", :down, optional: true)
  (gus, id, checkpoint())
}

test "mail that waited for the relay gives the latest time, to those whom it still concerns" {
  play(() => {
    ((gus, id, since), is_canceled) = (confirmed_with_no_relay(), each(false, true))
    for at in ["07:00", "08:00"] {
      move(gus, id, at)
      wait(1m)
    }

    withdraw(signed_in("cy"), id)
    if is_canceled { cancel(gus, id) }
    set_peer("smtp", :ok)
    wait(1h)
    for name in ["ann", "bo"] {
      if is_canceled {
        expect subjects_to(name, since) == ["Your outing has been canceled"]
      } else {
        expect mail_to(name, since).map(text => text.contains("leaves at 08:00")) == [true, true]
      }
    }

    expect mail_to("cy", since).is_empty()
  })
}

test "a waiting mail about the time skips a rider who was replaced, and standby once it has closed" {
  play(() => {
    (gus, id, since) = confirmed_with_no_relay()
    offer(signed_in("admin"), id, 12_000)
    move(gus, id, "07:00")
    ask_to_leave(signed_in("bo"), id)
    approve(gus, id)
    wait_until("07:00")
    set_peer("smtp", :ok)
    wait(1h)
    expect ["ann", "bo", "cy", "admin"].map(name => subjects_to(name, since).has(new_time))
      == [true, false, true, false]
  })
}
