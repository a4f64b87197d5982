// The data that a scene left on the last release without standby. Gus had confirmed Ann and Bo on
// "Lions" at 12,000 for 4 places, and ticked them both. Cy was left out with 7,000. The relay was
// down, so their three mails were still waiting.
import test_tabs { css }
import server/scenarios { checkpoint, kill, start, wait }
import ./account { joined, signed_in }
import ./helpers {
  ask_to_leave, cancel, confirm, offer, paying_back, post, proposed, refunds, shown, subjects_to,
  move, time_of, withdraw,
}
import ./main { play_on }
import ./board

with scenarios

const first_file: [u8] = embed "before_standby/state.0"
const second_file: [u8] = embed "before_standby/state.1"

// The scene is given the outing's id.
fn play_on_old_data(scene: fn(Text)) {
  play_on([("data/state.0", first_file), ("data/state.1", second_file)], () => {
    scene(signed_in("gus").send(Server.board.mine()).active[0].id)
  })
}

test "an outing that was confirmed before there was standby stays closed" with test_tabs {
  play_on_old_data(id => {
    (gus, ann, cy) = (signed_in("gus"), signed_in("ann"), signed_in("cy"))
    refusal = "This outing has already been confirmed."
    expect offer(joined("di"), id, 8_000) fails e and e.message == refusal
    expect offer(cy, id, 8_000) fails e and e.message == refusal
    expect withdraw(cy, id) fails e and e.message == refusal
    expect ask_to_leave(ann, id) fails e and e.message == refusal
    expect shown(ann, id).standby is none and proposed(gus, id) == "nobody"
    expect [ann, cy].map(
      person => person.open_tab("/outings/{id}").texts(css(".verdict > *")).join(" | ")
    )
      == [
        "You're booked, for KSh 12,000 | gus has marked your share as paid.",
        "You aren't going | The share was over your limit. You owe nothing.",
      ]

    owls = post(gus, "Owls")
    offer(cy, owls, 24_000)
    confirm(gus, owls)
    expect shown(cy, id).my_limit == 7_000
  })
}

test "each tick from before there were amounts counts as the share" {
  play_on_old_data(id => {
    gus = signed_in("gus")
    expect gus.send(Server.board.outing(id)).paid_ids.size == 2 and refunds(gus, id).is_empty()
    cancel(gus, id)
    expect refunds(gus, id) == ["ann 12000", "bo 12000"]
    gus.send(paying_back(gus, id, "ann"))
    kill()
    start([])
    expect refunds(gus, id) == ["bo 12000"]
  })
}

test "mail from before there was standby still goes, and promises none" {
  play_on_old_data(id => {
    since = checkpoint()
    wait(1h)
    cancel(signed_in("gus"), id)
    wait(1m)
    expect subjects_to("ann", since)
      == ["You're booked, for KSh 12,000", "Your outing has been canceled"]
    expect subjects_to("cy", since) == ["An outing was confirmed without you"]
  })
}

test "an outing that was confirmed before there was standby can be moved, and stays closed" {
  play_on_old_data(id => {
    (gus, ann) = (signed_in("gus"), signed_in("ann"))
    wait(1h)
    since = checkpoint()
    move(gus, id, "07:30")
    wait(1m)
    expect ["ann", "bo", "cy"].map(name => subjects_to(name, since).size) == [1, 1, 0]
    expect time_of(ann, id) == "07:30" and shown(ann, id).standby is none
    expect gus.send(Server.board.outing(id)).paid_ids.size == 2 and refunds(gus, id).is_empty()
  })
}
