// Opens the data, and sends the waiting mail, that scenes left on earlier releases.
import test_tabs { css }
import server/scenarios { checkpoint, kill, start, wait }
import ./account { joined, signed_in }
import ./helpers {
  ask_to_leave, cancel, confirm, move, offer, paying_back, post, proposed, refunds, shown,
  subjects_to, texts_to, time_of, withdraw,
}
import ./main { play_on }
import ./board

with scenarios

// ## Before there was standby

// Gus had confirmed Ann and Bo on "Lions" at 12,000 for 4 places, and ticked them both. Cy was left
// out with 7,000. The relay was down, so their three mails were still waiting.
const before_standby_0: [u8] = embed "before_standby/state.0"
const before_standby_1: [u8] = embed "before_standby/state.1"

// The scene is given the outing's id.
fn play_before_standby(scene: fn(Text)) {
  play_on([("data/state.0", before_standby_0), ("data/state.1", before_standby_1)], () => {
    scene(signed_in("gus").send(Server.board.mine()).active[0].id)
  })
}

test "an outing that was confirmed before there was standby stays closed" with test_tabs {
  play_before_standby(id => {
    (gus, ann, cy) = (signed_in("gus"), signed_in("ann"), signed_in("cy"))
    refusal = "This outing has already been confirmed."
    expect offer(joined("di"), id, 8_000) fails e and e.message == refusal
    expect offer(cy, id, 8_000) fails e and e.message == refusal
    expect withdraw(cy, id) fails e and e.message == refusal
    expect ask_to_leave(ann, id) fails e and e.message == refusal
    expect shown(ann, id).standby is none and proposed(gus, id) == "nobody"
    expect [ann, cy].map(
      person => person.open_tab("/outings/{id}").texts(css(".verdict > *")).join(" | ")
    )
      == [
        "You're booked, for KSh 12,000 | gus has marked your share as paid.",
        "You aren't going | The share was over your limit. You owe nothing.",
      ]

    owls = post(gus, "Owls")
    offer(cy, owls, 24_000)
    confirm(gus, owls)
    expect shown(cy, id).my_limit == 7_000
  })
}

test "each tick from before there were amounts counts as the share" {
  play_before_standby(id => {
    gus = signed_in("gus")
    expect gus.send(Server.board.outing(id)).paid_ids.size == 2 and refunds(gus, id).is_empty()
    cancel(gus, id)
    expect refunds(gus, id) == ["ann 12000", "bo 12000"]
    gus.send(paying_back(gus, id, "ann"))
    kill()
    start([])
    expect refunds(gus, id) == ["bo 12000"]
  })
}

test "mail from before there was standby still goes, and promises none" {
  play_before_standby(id => {
    since = checkpoint()
    wait(1h)
    cancel(signed_in("gus"), id)
    wait(1m)
    expect subjects_to("ann", since)
      == ["You're booked, for KSh 12,000", "Your outing has been canceled"]
    expect subjects_to("cy", since) == ["An outing was confirmed without you"]
  })
}

test "an outing that was confirmed before there was standby can be moved, and stays closed" {
  play_before_standby(id => {
    (gus, ann) = (signed_in("gus"), signed_in("ann"))
    wait(1h)
    since = checkpoint()
    move(gus, id, "07:30")
    wait(1m)
    expect ["ann", "bo", "cy"].map(name => subjects_to(name, since).size) == [1, 1, 0]
    expect time_of(ann, id) == "07:30" and shown(ann, id).standby is none
    expect gus.send(Server.board.outing(id)).paid_ids.size == 2 and refunds(gus, id).is_empty()
  })
}

// ## Before a move's mail saved the old time

// Ann was booked on Lions, and Gus moved it from 06:00 to 07:00 while the relay was down.
const before_old_times_0: [u8] = embed "before_old_times/state.0"
const before_old_times_1: [u8] = embed "before_old_times/state.1"

test "a mail about a move that an earlier release left waiting goes without the old time" {
  play_on([("data/state.0", before_old_times_0), ("data/state.1", before_old_times_1)], () => {
    since = checkpoint()
    wait(1h)
    expect texts_to("ann", since) == [
      "“Lions” on 6 March 2027 has a new time.\nIt leaves at 07:00 EAT. Meeting point: Talek Gate",
    ]
  })
}

// ## While the event for a new meeting point was called `moved`

// While the relay was down, Gus booked Ann on Lions, which withdrew her offer on Owls. He then
// moved it from 06:00 to 07:00, and changed its meeting point.
const before_event_renamed_0: [u8] = embed "before_event_renamed/state.0"
const before_event_renamed_1: [u8] = embed "before_event_renamed/state.1"

test "waiting mail about a booking, a move and a meeting point keeps all that was saved with it" {
  files = [("data/state.0", before_event_renamed_0), ("data/state.1", before_event_renamed_1)]
  play_on(files, () => {
    since = checkpoint()
    wait(1h)
    meeting = "It leaves at 07:00 EAT. Meeting point: Sekenani Gate"
    expect texts_to("ann", since).sorted() == [
      """
        You're going on “Lions” on 6 March 2027. Your share is KSh 24,000, to pay to gus.
        {meeting}

        Outings that leave less than 3 hours apart clash, so this booking withdrew your offer on:
        - “Owls” on 6 March 2027 at 05:00
        """,
      "“Lions” on 6 March 2027 has a new meeting point.\n{meeting}",
      "“Lions” on 6 March 2027 has a new time. Its old time was 06:00 EAT.\n{meeting}",
    ]
  })
}
