// The mail about an outing: its words, its retries and what it keeps private. edit_mail.tests has
// the mail about edits, and the tests of standby, leaving and proposals say whom those mail.
import server/scenarios {
  Checkpoint, PeerResponse, TestClient, checkpoint, kill, set_peer, start, wait,
}
import ./account { joined, signed_in }
import ./helpers {
  approve, ask_to_leave, booked, cancel, confirm, mail_to, new_guide, offer, plan_for, post, shown,
  subjects_to,
}
import ./main { play }
import ./people { invited }

with scenarios

// Ann would go on Gus's outing, and Bo wouldn't.
fn offered_outing(day: Int = 6) -> (TestClient, Text) {
  gus = new_guide("gus")
  id = post(gus, "Lions", cost: 9_000, places: 1, day: day)
  offer(joined("ann"), id, 9_999)
  offer(joined("bo"), id, 100)
  (gus, id)
}

test "everyone who offered is told whether they go" {
  play(() => {
    ((gus, id), since) = (offered_outing(), checkpoint())
    confirm(gus, id)
    wait(1m)
    link = "\n\nhttps://app.example/outings/{id}\n"
    expect mail_to("ann", since) == [
      "You're going on “Lions” on 6 March 2027. Your share is KSh 9,000, to pay to gus.\nIt leaves at 06:00 EAT. Meeting point: Talek Gate{link}",
    ]
    expect mail_to("bo", since) == [
      "“Lions” on 6 March 2027 at 06:00 EAT has been confirmed, and you aren't in its group. You owe nothing.\nYour offer stays on standby, so you could still be booked before it leaves. If you no longer want to go, withdraw it.{link}",
    ]
  })
}

test "the mail about standby, a request and a replacement gives the time" {
  play(() => {
    (gus, people) = (new_guide("gus"), ["ann", "bo", "cy"].map(name => joined(name)))
    since = checkpoint()
    id = booked(gus, people, 12_000, places: 2)
    wait(1m)
    ask_to_leave(people[1], id)
    wait(1m)
    approve(gus, id)
    wait(1m)
    expect [subjects_to("cy", since)[0], subjects_to("gus", since)[0], subjects_to("bo", since)[1]]
      == ["You're on standby", "A rider has asked to leave", "Your place has been taken"]
    expect since.outgoing_calls("").all(mail => mail.body.contains("06:00 EAT"))
  })
}

test "a cancellation goes to those who might have gone, and to a guide who didn't make it" {
  play(() => {
    (gus, id) = offered_outing()
    is_confirmed = each(true, false)
    if is_confirmed { confirm(gus, id) }
    wait(1m)
    since = checkpoint()
    cancel(if is_confirmed { gus } else { signed_in("admin") }, id)
    wait(1m)
    expect mail_to("ann", since)[0]
      .starts_with("“Lions” on 6 March 2027 at 06:00 EAT has been canceled: The river is up.")
    counts = ["ann", "bo", "gus"].map(name => mail_to(name, since).size)
    expect counts == if is_confirmed { [1, 1, 0] } else { [1, 1, 1] }
  })
}

test "a disabled rider and a disabled guide are told that their outing is canceled" {
  play(() => {
    ((gus, gus_id), (ann, ann_id)) = (invited("gus", :guide), invited("ann"))
    (id, admin) = (post(gus, "Lions", cost: 900), signed_in("admin"))
    offer(ann, id, 900)
    confirm(gus, id)
    wait(1m)
    for leaver in [ann_id, gus_id] { admin.send(Server.people.set_disabled(leaver, true)) }
    since = checkpoint()
    cancel(admin, id)
    wait(1m)
    for name in ["ann", "gus"] {
      expect mail_to(name, since).map(text => text.contains("has been canceled")) == [true]
    }
  })
}

test "mail waits through an outage and a restart, and a booking that's been canceled isn't sent" {
  play(() => {
    (gus, id) = offered_outing()
    set_peer("smtp", :down)
    confirm(gus, id)
    cancel(gus, id)
    wait(1m)
    kill()
    since = checkpoint()
    set_peer("smtp", :ok)
    start([])
    wait(15m)
    [only] = mail_to("ann", since) else never
    expect only.contains("has been canceled")
    expect mail_to("bo", since) == [only]
  })
}

// A relay also answers 550 when a day's sending limit has been reached.
test "a booking that the relay refuses for a minute still arrives" {
  play(() => {
    (gus, id) = offered_outing()
    set_peer("smtp", :status(550))
    confirm(gus, id)
    wait(1m)
    since = checkpoint()
    set_peer("smtp", :ok)
    wait(1h)
    expect mail_to("ann", since).map(text => text.starts_with("You're going")) == [true]
  })
}

table Trouble  | response: PeerResponse {
  down         | :down
  hangs_up     | :drop
  silent       | :stall
  busy         | :status(451)
  wrong_login  | :status(535)
  refusing     | :status(550)
  mailbox_full | :status(552)
}

table Spell | length: Duration {
  minutes   | 15m
  a_day     | 24h
  four_days | 96h
}

type Troubles = List<(Trouble, Spell)> where it.size <= 2

test "whatever goes wrong with the relay, everyone is told if it's mended before the outing" (
  is_confirmed: Bool,
  troubles: Troubles,
) {
  set_time_limit(5m)
  play(() => {
    (gus, id) = offered_outing(day: 10)
    set_peer("smtp", :down, optional: true)
    if is_confirmed { confirm(gus, id) } else { cancel(gus, id) }
    for (trouble, spell) in troubles {
      set_peer("smtp", trouble.response, optional: true)
      wait(spell.length)
    }

    since = checkpoint()
    set_peer("smtp", :ok)
    wait(1h)
    expect ["ann", "bo"].map(name => mail_to(name, since).size) == [1, 1]
  })
}

test "a mail that's refused is tried until three days after its outing, and no longer" {
  (hours, expected) = each((89, 1), (91, 0))  // The outing leaves in 18 hours.
  play(() => {
    ((gus, id), posted) = (offered_outing(day: 2), checkpoint())
    set_peer("smtp", :status(550))
    confirm(gus, id)
    wait(hours * 1h)
    since = checkpoint()
    set_peer("smtp", :ok)
    wait(1h)
    expect mail_to("ann", since).size == expected
    expect posted.was_logged("a mail about outing {id} wasn't sent") == (expected == 0)
  })
}

test "a mail that waited for the server isn't sent over three days after its outing" {
  (day, at, is_sent) = each((9, "05:00", true), (9, "07:00", false), (21, "06:00", false))
  play(() => {
    (gus, ann) = (new_guide("gus"), joined("ann"))
    ids = [post(gus, "Lions", places: 1), post(gus, "Owls", places: 1, day: 25)]
    set_peer("smtp", :down)
    for id in ids {
      offer(ann, id, 24_000)
      confirm(gus, id)
    }

    wait(1m)
    kill()
    wait(plan_for("Lions", day: day, at: at).terms.departure() - Clock.now())
    since = checkpoint()
    set_peer("smtp", :ok)
    start([])
    wait(48h)
    expect ["“Lions”", "“Owls”"].map(title => mail_to("ann", since).count(it => it.contains(title)))
      == [Int(is_sent), 1]
    expect since.was_logged("a mail about outing {ids[0]} wasn't sent") != is_sent
  })
}

// access.tests can't compare mail, so this runs one outing twice, changing only Ann's limit.
test "nobody's mail depends on a limit, and no limit reaches the log" {
  (low, high) = each((6_123, 11_987), (1_234, 3_987))  // Ann goes, or she doesn't.
  (is_confirmed, is_canceled) = each((true, false), (true, true), (false, true))
  play(() => {
    (gus, ann, bo, admin) = (new_guide("gus"), joined("ann"), joined("bo"), signed_in("admin"))
    [first, second] = [low, high].map(limit => {
      since = checkpoint()
      id = post(gus, "Lions", cost: 12_000, places: 3)
      for outing_id in [copy id, post(gus, "Owls", cost: 12_000, places: 3)] {  // which clash
        offer(bo, outing_id, 12_000)
        offer(ann, outing_id, limit)
      }

      if is_confirmed { confirm(gus, id) }
      wait(1m)
      if is_canceled { cancel(admin, id) }
      wait(1m)
      expect since.places_reached("{limit}") == []
        and since.places_reached(limit.with_commas()) == []
      letters = ["ann", "bo", "gus", "admin"].map(name => letters_to(name, since, id))
      if not is_canceled { cancel(gus, id) }  // so that its riders are free for the second run
      wait(1m)
      letters
    }) else never

    expect first == second and not first[1].is_empty()
  })
}

test "nobody's mail depends on a standby limit" {
  play(() => {
    (gus, people) = (new_guide("gus"), ["ann", "bo", "cy", "di"].map(name => joined(name)))
    [first, second] = [12_000, 23_999].map(limit => {
      since = checkpoint()
      id = booked(gus, people[..2], 12_000, places: 2)
      offer(people[2], id, 11_999)
      offer(people[3], id, limit)
      ask_to_leave(people[1], id)
      wait(1m)
      approve(gus, id)
      wait(1m)
      cancel(gus, id)
      wait(1m)
      ["ann", "bo", "cy", "di", "gus"].map(name => letters_to(name, since, id))
    }) else never

    expect first == second and first.all(letters => not letters.is_empty())
  })
}

// Each letter's subject and text, without the outing's id.
fn letters_to(name: Str, since: Checkpoint, id: Str) -> List<Text> {
  since.outgoing_calls("MAIL {name}@example.com")
    .map(call => "{call.header("subject")}: {call.body.replace(id, "")}")
}

test "nobody is mailed about an outing that lapses" {
  play(() => {
    ((gus, id), since) = (offered_outing(), checkpoint())
    wait(5 * 24h)
    expect shown(gus, id).phase is :lapsed and since.outgoing_calls("").is_empty()
  })
}
