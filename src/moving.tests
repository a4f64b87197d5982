// A guide moves an outing's time. Its clashes are in clashes.tests, and its mail in
// edit_mail.tests.
import calls { Edit, Seen }
import server/scenarios { checkpoint, kill, start, wait }
import ./account { joined, signed_in }
import ./board
import ./edit_mail { new_time }
import ./helpers {
  approve, ask_to_leave, cancel, confirm, full_outing, leavers, mail_to, move, new_guide, offer,
  plan_for, post, proposed, rider_names, shown, subjects_to, tick, time_of, update, wait_until,
  withdraw,
}
import ./main { play }
import ./offers

with scenarios

const has_passed = "This outing's time has passed."

test "a move keeps the line, and an offer from a screen with the old time fails" {
  play(() => {
    ((gus, id), di) = (full_outing(), joined("di"))
    stale = Server.offers.set_limit(id, Seen.of(shown(di, id).terms), Edit.of(none, some(12_000)))
    move(gus, id, "07:30")
    expect time_of(di, id) == "07:30"
    expect rider_names(gus, id) == ["ann", "bo"] and shown(gus, id).share == 12_000
    expect shown(signed_in("cy"), id).standing is :waiting

    expect di.send(stale) fails e and e.message.starts_with("The guide has changed")
    offer(di, id, 12_000)
    withdraw(signed_in("ann"), id)
    expect rider_names(gus, id) == ["bo", "cy"]
  })
}

test "a move keeps the group, the ticks and the proposal, and standby closes at the new time" {
  play(() => {
    ((gus, id), ann) = (full_outing(), signed_in("ann"))
    _ = post(new_guide("hal"), "Cheetahs", at: "10:00")
    confirm(gus, id)
    tick(gus, id, "ann")
    ask_to_leave(signed_in("bo"), id)
    wait(1m)
    since = checkpoint()
    move(gus, id, "15:00")
    wait(1m)
    expect ["ann", "bo", "cy"].all(name => subjects_to(name, since) == [new_time])

    kill()
    start([])
    expect ann.send(Server.board.upcoming()).map(it => it.description.title)
      == ["Cheetahs", "Lions"]
    expect ann.send(Server.board.outing(id)).paid_ids.size == 1
    expect leavers(gus, id) == ["bo"] and proposed(gus, id) == "cy for bo at 12000"

    wait_until("14:59")
    approve(gus, id)
    expect rider_names(gus, id) == ["ann", "cy"]
    wait_until("15:00")
    expect subjects_to("cy", since) == [new_time, "You're booked, for KSh 12,000"]
    expect mail_to("cy", since)[1].contains("It leaves at 15:00 EAT.")
    expect ask_to_leave(ann, id) fails e and e.message == has_passed
  })
}

test "an outing is only moved to a time that's still to come, and until it's due to leave" {
  play(() => {
    ((gus, id), is_confirmed) = (full_outing(names: ["ann", "bo"]), each(false, true))
    wait_until("05:00")
    for at in ["04:30", "05:00"] {
      expect move(gus, id, at) fails e and e.message == "Choose a time that's still to come."
    }

    move(gus, id, "05:30")
    wait_until("05:15")
    if is_confirmed { confirm(gus, id) }
    wait_until("05:30")
    expect move(gus, id, "08:00") fails e and e.message == has_passed
    if is_confirmed {
      var plan = plan_for("Lions", places: 2, at: "05:30")
      plan.description.notes = "We're on the road."
      update(gus, id, plan)
      expect shown(gus, id).description.notes == "We're on the road."
    } else {
      expect shown(gus, id).phase is :lapsed
      expect confirm(gus, id) fails e and e.message == has_passed
    }
  })
}

test "only its guide moves an outing, never with its day, cost or places, nor once it's canceled" {
  play(() => {
    ((gus, id), hal) = (full_outing(names: ["ann", "bo"]), new_guide("hal"))
    if each(false, true) { confirm(gus, id) }
    wait(1m)
    since = checkpoint()
    for (cost, places, day) in [(20_000, 2, 6), (24_000, 3, 6), (24_000, 2, 7)] {
      expect update(gus, id, plan_for("Leopards", cost, places, day, "07:00")) fails e
        and e.message == "Someone has made an offer, so the day, cost and places can't change."
    }

    for other in [signed_in("ann"), hal, signed_in("admin")] {
      expect move(other, id, "07:00") fails e and e.kind is :forbidden
    }

    expect (shown(gus, id).description.title, time_of(gus, id)) == ("Lions", "06:00")
    update(gus, id, plan_for("Leopards", places: 2))
    wait(1m)
    expect since.outgoing_calls("").is_empty()

    cancel(gus, id)
    expect move(gus, id, "07:00") fails e and e.message == "This outing has been canceled."
  })
}
