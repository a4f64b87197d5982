// The times that a mail about an outing gives.
import server/scenarios { checkpoint, set_peer, wait }
import ./account { joined }
import ./helpers {
  approve, ask_to_leave, booked, cancel, confirm, move, new_guide, offer, post, subjects_to,
  texts_to,
}
import ./main { play }

with scenarios

fn about_move(from: Str?, to: Str) -> Text {
  old_time = from.map(at => " Its old time was {at} EAT.") else ""
  "“Lions” on 6 March 2027 has a new time.{old_time}\nIt leaves at {to} EAT. Meeting point: Talek Gate"
}

test "a mail says which of two outings with one title and day it means" {
  play(() => {
    (gus, ann) = (new_guide("gus"), joined("ann"))
    ids = ["06:00", "15:00"].map(at => post(gus, "Lions", places: 1, at: at))
    for id in ids {
      offer(ann, id, 24_000)
      confirm(gus, id)
    }

    wait(1m)
    since = checkpoint()
    move(gus, ids[1], "10:30")
    wait(1m)
    cancel(gus, ids[0])
    wait(1m)
    expect texts_to("ann", since) == [
      about_move("15:00", "10:30"),
      "“Lions” on 6 March 2027 at 06:00 EAT has been canceled: The river is up.",
    ]
  })
}

test "the mail about standby, a request and a replacement gives the time" {
  play(() => {
    (gus, people) = (new_guide("gus"), ["ann", "bo", "cy"].map(name => joined(name)))
    since = checkpoint()
    id = booked(gus, people, 12_000, places: 2)
    wait(1m)
    ask_to_leave(people[1], id)
    wait(1m)
    approve(gus, id)
    wait(1m)
    expect [subjects_to("cy", since)[0], subjects_to("gus", since)[0], subjects_to("bo", since)[1]]
      == ["You're on standby", "A rider has asked to leave", "Your place has been taken"]
    expect since.outgoing_calls("").all(mail => mail.body.contains("06:00 EAT"))
  })
}

test "mail about moves that waited gives each old time, unless it's the true one again" {
  last = each("08:00", "06:00")
  play(() => {
    gus = new_guide("gus")
    id = booked(gus, [joined("ann"), joined("bo")], 12_000, places: 2)
    wait(1m)
    set_peer("smtp", :down)
    for at in ["07:00", last] {
      move(gus, id, at)
      wait(1m)
    }

    since = checkpoint()
    set_peer("smtp", :ok)
    wait(1h)
    first = about_move(if last == "06:00" { none } else { "06:00" }, last)
    expect texts_to("ann", since).sorted() == [first, about_move("07:00", last)]
  })
}
