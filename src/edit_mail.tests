// The mail about a new meeting point or a new time. news.tests has the rest of the mail.
import server/scenarios {
  Checkpoint, PeerResponse, TestClient, checkpoint, kill, set_peer, start, wait,
}
import ../share/plan { Plan }
import ./account { joined, signed_in }
import ./helpers {
  approve, ask_to_leave, booked, cancel, confirm, full_outing, mail_to, move, new_guide, offer,
  plan_for, post, shown, subjects_to, texts_to, update, wait_until, withdraw,
}
import ./main { play }

with scenarios

const new_point = "Your meeting point has changed"
pub const new_time = "Your outing's time has changed"
const everyone: List<Text> = ["ann", "bo", "cy", "gus"]

fn edit_plan(guide: TestClient, id: Str, change: fn(edit Plan)) {
  listing = shown(guide, id)
  var plan = Plan { description: listing.description, terms: listing.terms }
  change(edit plan)
  update(guide, id, plan)
}

fn change_meeting_point(guide: TestClient, id: Str, gate: Str) {
  edit_plan(guide, id, plan => { plan.description.meeting_point = gate })
}

// ## A new meeting point

test "riders are mailed when a confirmed outing's meeting point changes, and for no other edit" {
  play(() => {
    ((gus, id), while_open) = (full_outing(), checkpoint())
    change_meeting_point(gus, id, "Oloolaimutia Gate")
    wait(1m)
    expect while_open.outgoing_calls("").is_empty()
    confirm(gus, id)
    wait(1m)

    since = checkpoint()
    change_meeting_point(gus, id, "Sekenani Gate")
    wait(1m)
    expect everyone.map(name => subjects_to(name, since)) == [[new_point], [new_point], [], []]
    for name in ["ann", "bo"] {
      expect mail_to(name, since) == [
        "“Lions” on 6 March 2027 has a new meeting point.\nIt leaves at 06:00 EAT. Meeting point: Sekenani Gate\n\nhttps://app.example/outings/{id}\n",
      ]
    }

    renamed = checkpoint()
    edit_plan(gus, id, plan => { plan.description.title = "Leopards" })
    wait(1m)
    expect renamed.outgoing_calls("").is_empty()
  })
}

test "mail that waited for the relay names the latest meeting point, or is skipped if it's off" {
  play(() => {
    ((gus, id), is_canceled) = (full_outing(), each(false, true))
    confirm(gus, id)
    wait(1m)
    since = checkpoint()
    set_peer("smtp", :down, optional: true)
    for gate in ["Sekenani Gate", "Musiara Gate"] {
      change_meeting_point(gus, id, gate)
      wait(1m)
    }

    if is_canceled { cancel(gus, id) }
    set_peer("smtp", :ok)
    wait(1h)
    for name in ["ann", "bo"] {
      texts = mail_to(name, since)
      if is_canceled {
        expect subjects_to(name, since) == ["Your outing has been canceled"]
      } else {
        expect not texts.is_empty() and texts.all(text => text.contains("Musiara Gate"))
      }

      expect not texts.any(text => text.contains("Sekenani Gate"))
    }
  })
}

// The fake relay records a mail as soon as it comes, however slow it is to answer. So the drawn
// test below can't see one mail overtake another, and this one looks at when each began.
test "a new meeting point isn't sent while a mail with the old one is on its way" {
  play(() => {
    ((gus, id), since) = (full_outing(), checkpoint())
    set_peer("smtp", :slow(5s))
    confirm(gus, id)
    wait(1s)
    change_meeting_point(gus, id, "Sekenani Gate")
    wait(1m)
    [booking, change] = since.outgoing_calls("MAIL ann@example.com") else never
    expect change.contains("Sekenani Gate") and change.at - booking.at >= 5_000
  })
}

// ## A new time

fn about_move(from: Str?, to: Str) -> Text {
  old_time = from.map(at => " Its old time was {at} EAT.") else ""
  "“Lions” on 6 March 2027 has a new time.{old_time}\nIt leaves at {to} EAT. Meeting point: Talek Gate"
}

test "a move mails everyone who has offered, with the old time and the new" {
  play(() => {
    ((gus, id), _) = (full_outing(), joined("di"))
    since = checkpoint()
    move(gus, id, "07:30")
    wait(1m)
    expect since.outgoing_calls("").size == 3
    for name in ["ann", "bo", "cy"] {
      expect subjects_to(name, since) == [new_time]
      expect mail_to(name, since) == [
        "“Lions” on 6 March 2027 has a new time. Its old time was 06:00 EAT.\nIt leaves at 07:30 EAT. Meeting point: Talek Gate\n\nhttps://app.example/outings/{id}\n",
      ]
    }
  })
}

test "a mail says which of two outings with one title and day it means" {
  play(() => {
    (gus, ann) = (new_guide("gus"), joined("ann"))
    ids = ["06:00", "15:00"].map(at => post(gus, "Lions", places: 1, at: at))
    for id in ids {
      offer(ann, id, 24_000)
      confirm(gus, id)
    }

    wait(1m)
    since = checkpoint()
    move(gus, ids[1], "10:30")
    wait(1m)
    cancel(gus, ids[0])
    wait(1m)
    expect texts_to("ann", since) == [
      about_move("15:00", "10:30"),
      "“Lions” on 6 March 2027 at 06:00 EAT has been canceled: The river is up.",
    ]
  })
}

test "mail about moves that waited gives each old time, unless it's the true one again" {
  last = each("08:00", "06:00")
  play(() => {
    gus = new_guide("gus")
    id = booked(gus, [joined("ann"), joined("bo")], 12_000, places: 2)
    wait(1m)
    set_peer("smtp", :down)
    for at in ["07:00", last] {
      move(gus, id, at)
      wait(1m)
    }

    since = checkpoint()
    set_peer("smtp", :ok)
    wait(1h)
    first = about_move(if last == "06:00" { none } else { "06:00" }, last)
    expect texts_to("ann", since).sorted() == [first, about_move("07:00", last)]
  })
}

// Ann and Bo are booked and Cy is on standby. They've had their mail, and now the relay is down.
fn confirmed_with_no_relay() -> (TestClient, Text, Checkpoint) {
  (gus, id) = full_outing()
  confirm(gus, id)
  wait(1m)
  set_peer("smtp", :down, optional: true)
  (gus, id, checkpoint())
}

test "mail that waited for the relay gives the latest time, to those whom it still concerns" {
  play(() => {
    ((gus, id, since), is_canceled) = (confirmed_with_no_relay(), each(false, true))
    for at in ["07:00", "08:00"] {
      move(gus, id, at)
      wait(1m)
    }

    withdraw(signed_in("cy"), id)
    if is_canceled { cancel(gus, id) }
    set_peer("smtp", :ok)
    wait(1h)
    for name in ["ann", "bo"] {
      if is_canceled {
        expect subjects_to(name, since) == ["Your outing has been canceled"]
      } else {
        expect mail_to(name, since).map(text => text.contains("leaves at 08:00")) == [true, true]
      }
    }

    expect mail_to("cy", since).is_empty()
  })
}

test "a waiting mail about the time skips a rider who was replaced, and standby once it has closed" {
  play(() => {
    (gus, id, since) = confirmed_with_no_relay()
    offer(signed_in("admin"), id, 12_000)
    move(gus, id, "07:00")
    ask_to_leave(signed_in("bo"), id)
    approve(gus, id)
    wait_until("07:00")
    set_peer("smtp", :ok)
    wait(1h)
    expect ["ann", "bo", "cy", "admin"].map(name => subjects_to(name, since).has(new_time))
      == [true, false, true, false]
  })
}

test "a new time isn't sent while a mail with the old one is on its way" {
  play(() => {
    ((gus, id), since) = (full_outing(), checkpoint())
    set_peer("smtp", :slow(5s))
    move(gus, id, "07:00")
    wait(1s)
    move(gus, id, "08:00")
    wait(1m)
    [first, second] = since.outgoing_calls("MAIL ann@example.com") else never
    expect second.contains("leaves at 08:00") and second.at - first.at >= 5_000
  })
}

// ## Both

test "an edit of the time and the meeting point sends both mails to riders, and one to standby" {
  play(() => {
    (gus, id) = full_outing(names: ["ann", "bo", "cy", "di"])
    confirm(gus, id)
    ask_to_leave(signed_in("bo"), id)
    approve(gus, id)
    wait(1m)
    since = checkpoint()
    var plan = plan_for("Lions", places: 2, at: "06:30")
    plan.description.meeting_point = "Sekenani Gate"
    update(gus, id, plan)
    wait(1m)
    both: List<Text> = ["Your meeting point has changed", new_time]
    expect ["ann", "bo", "cy", "di"].map(name => subjects_to(name, since).sorted())
      == [both, [], both, [new_time]]
    expect since.outgoing_calls("")
        .map(call => call.body.contains("It leaves at 06:30 EAT. Meeting point: Sekenani Gate"))
      == List.filled(5, true)
  })
}

type Gate = talek | sekenani | musiara

table Relay | response: PeerResponse {
  working   | :ok
  slow      | :slow(5s)
  down      | :down
  refusing  | :status(550)
}

table Hour | at: Str {
  early    | "05:00"
  usual    | "06:00"
  late     | "15:30"
}

type Step = meet_at(Gate) | move(Hour) | reword | relay(Relay) | pause | restart
type Steps = List<Step> where it.size <= 6

// Confirms an outing while the relay is `first`, takes the steps, and then mends the relay.
fn check_last_mail(first: Relay, steps: [Step]) {
  play(() => {
    (gus, id) = full_outing()
    var gate = Gate.talek, has_new_point = false, hour = Hour.usual
    change_meeting_point(gus, id, gate.name)
    since = checkpoint()
    set_peer("smtp", first.response, optional: true)
    confirm(gus, id)
    for i, step in steps {
      match step {
        :meet_at(next) => {
          change_meeting_point(gus, id, next.name)
          (gate, has_new_point) = (next, has_new_point or next != gate)
        }
        :move(next) => {
          move(gus, id, next.at)
          hour = next
        }
        :reword => edit_plan(gus, id, plan => {
          plan.description.title = "Take {i}"
          plan.description.notes = "Take {i}"
          plan.description.subject = :birds
        })
        :relay(relay) => set_peer("smtp", relay.response, optional: true)
        :pause => wait(1s)
        :restart => {
          kill()
          start([])
        }
      }
    }

    set_peer("smtp", :ok, optional: true)
    wait(1h)
    for name in ["ann", "bo"] {
      truth = "It leaves at {hour.at} EAT. Meeting point: {gate.name}\n"
      expect mail_to(name, since).last()?.contains(truth) == true
    }

    expect everyone.map(name => subjects_to(name, since).has(new_point))
      == [has_new_point, has_new_point, false, false]
  })
}

test "whatever happens, a rider's last mail names the right time and meeting point" (
  first: Relay,
  steps: Steps,
) {
  set_time_limit(5m)
  check_last_mail(first, steps)
}
