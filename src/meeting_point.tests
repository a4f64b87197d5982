// What riders are mailed when a guide edits an outing.
import test_tabs
import server/scenarios { PeerResponse, TestClient, checkpoint, kill, set_peer, start, wait }
import ../share/plan { Plan }
import ./account
import ./helpers { cancel, confirm, full_outing, mail_to, move, shown, subjects_to, update }
import ./main { play }

with scenarios

const new_point = "Your meeting point has changed"
const everyone: List<Text> = ["ann", "bo", "cy", "gus"]

fn edit_plan(guide: TestClient, id: Str, change: fn(edit Plan)) {
  listing = shown(guide, id)
  var plan = Plan { description: listing.description, terms: listing.terms }
  change(edit plan)
  update(guide, id, plan)
}

fn change_meeting_point(guide: TestClient, id: Str, gate: Str) {
  edit_plan(guide, id, plan => { plan.description.meeting_point = gate })
}

test "riders are mailed when a confirmed outing's meeting point changes, and for no other edit" {
  play(() => {
    ((gus, id), while_open) = (full_outing(), checkpoint())
    change_meeting_point(gus, id, "Oloolaimutia Gate")
    wait(1m)
    expect while_open.outgoing_calls("").is_empty()
    confirm(gus, id)
    wait(1m)

    since = checkpoint()
    change_meeting_point(gus, id, "Sekenani Gate")
    wait(1m)
    expect everyone.map(name => subjects_to(name, since)) == [[new_point], [new_point], [], []]
    for name in ["ann", "bo"] {
      expect mail_to(name, since) == [
        "“Lions” on 6 March 2027 has a new meeting point.\nIt leaves at 06:00 EAT. Meeting point: Sekenani Gate\n\nhttps://app.example/outings/{id}\n",
      ]
    }

    renamed = checkpoint()
    edit_plan(gus, id, plan => { plan.description.title = "Leopards" })
    wait(1m)
    expect renamed.outgoing_calls("").is_empty()
  })
}

test "mail that waited for the relay names the latest meeting point, or is skipped if it's off" {
  play(() => {
    ((gus, id), is_canceled) = (full_outing(), each(false, true))
    confirm(gus, id)
    wait(1m)
    since = checkpoint()
    set_peer("smtp", :down, optional: true)
    for gate in ["Sekenani Gate", "Musiara Gate"] {
      change_meeting_point(gus, id, gate)
      wait(1m)
    }

    if is_canceled { cancel(gus, id) }
    set_peer("smtp", :ok)
    wait(1h)
    for name in ["ann", "bo"] {
      texts = mail_to(name, since)
      if is_canceled {
        expect subjects_to(name, since) == ["Your outing has been canceled"]
      } else {
        expect not texts.is_empty() and texts.all(text => text.contains("Musiara Gate"))
      }

      expect not texts.any(text => text.contains("Sekenani Gate"))
    }
  })
}

test "the edit form says that riders will be mailed, once there are any" with test_tabs {
  play(() => {
    (gus, id) = full_outing()
    notice = "If you change the meeting point, your riders will be mailed."
    expect not gus.open_tab("/outings/{id}/edit").is_visible(notice)
    confirm(gus, id)
    expect gus.open_tab("/outings/{id}/edit").is_visible(notice)
  })
}

type Gate = talek | sekenani | musiara

table Relay | response: PeerResponse {
  working   | :ok
  slow      | :slow(5s)
  down      | :down
  refusing  | :status(550)
}

table Hour | at: Str {
  early    | "05:00"
  usual    | "06:00"
  late     | "15:30"
}

type Step = meet_at(Gate) | move(Hour) | reword | relay(Relay) | pause | restart
type Steps = List<Step> where it.size <= 6

// Confirms an outing while the relay is `first`, takes the steps, and then mends the relay.
fn check_last_mail(first: Relay, steps: [Step]) {
  play(() => {
    (gus, id) = full_outing()
    var gate = Gate.talek, has_new_point = false, hour = Hour.usual
    change_meeting_point(gus, id, gate.name)
    since = checkpoint()
    set_peer("smtp", first.response, optional: true)
    confirm(gus, id)
    for i, step in steps {
      match step {
        :meet_at(next) => {
          change_meeting_point(gus, id, next.name)
          (gate, has_new_point) = (next, has_new_point or next != gate)
        }
        :move(next) => {
          move(gus, id, next.at)
          hour = next
        }
        :reword => edit_plan(gus, id, plan => {
          plan.description.title = "Take {i}"
          plan.description.notes = "Take {i}"
          plan.description.subject = :birds
        })
        :relay(relay) => set_peer("smtp", relay.response, optional: true)
        :pause => wait(1s)
        :restart => {
          kill()
          start([])
        }
      }
    }

    set_peer("smtp", :ok, optional: true)
    wait(1h)
    for name in ["ann", "bo"] {
      truth = "It leaves at {hour.at} EAT. Meeting point: {gate.name}\n"
      expect mail_to(name, since).last()?.contains(truth) == true
    }

    expect everyone.map(name => subjects_to(name, since).has(new_point))
      == [has_new_point, has_new_point, false, false]
  })
}

test "whatever happens, a rider's last mail names the right time and meeting point" (
  first: Relay,
  steps: Steps,
) {
  set_time_limit(5m)
  check_last_mail(first, steps)
}

// The fake relay records a mail as soon as it comes, however slow it is to answer. So the test
// above can't see one mail overtake another, and this one looks at when each began.
test "a new meeting point isn't sent while a mail with the old one is on its way" {
  play(() => {
    ((gus, id), since) = (full_outing(), checkpoint())
    set_peer("smtp", :slow(5s))
    confirm(gus, id)
    wait(1s)
    change_meeting_point(gus, id, "Sekenani Gate")
    wait(1m)
    [booking, change] = since.outgoing_calls("MAIL ann@example.com") else never
    expect change.contains("Sekenani Gate") and change.at - booking.at >= 5_000
  })
}

test "a new time isn't sent while a mail with the old one is on its way" {
  play(() => {
    ((gus, id), since) = (full_outing(), checkpoint())
    set_peer("smtp", :slow(5s))
    move(gus, id, "07:00")
    wait(1s)
    move(gus, id, "08:00")
    wait(1m)
    [first, second] = since.outgoing_calls("MAIL ann@example.com") else never
    expect second.contains("leaves at 08:00") and second.at - first.at >= 5_000
  })
}
