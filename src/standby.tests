// Offers on an outing that's already confirmed.
import server/scenarios { checkpoint, set_peer, wait }
import ./account { joined, signed_in }
import ./helpers {
  Party, cancel, confirm, mail_to, offer, party, post, shown, subjects_to, withdraw,
}
import ./main { play }
import ./people { id_of }

with scenarios

// Ann and Bo would fill Gus's outing, which leaves in 18 hours. Cy has offered too.
fn one_too_many() -> Party { party([12_000, 12_000, 12_000], places: 2, day: 2) }

test "anyone but the guide and the riders can offer on standby, until departure" {
  play(() => {
    (Party { id, gus, ann, cy, .. }, di) = (one_too_many(), joined("di"))
    confirm(gus, id)
    offer(di, id, 9_000)
    offer(cy, id, 13_000)
    expect [cy, di].map(person => shown(person, id).my_limit) == [some(13_000), some(9_000)]
    withdraw(di, id)
    expect shown(di, id).my_limit is none
    expect offer(gus, id, 12_000) fails e and e.kind is :forbidden
    expect offer(ann, id, 13_000) fails e and e.kind is :invalid

    wait(18h)
    expect offer(di, id, 12_000) fails e and e.message == "This outing's time has passed."
    expect withdraw(cy, id) fails e and e.message == "This outing's time has passed."
  })
}

test "disabling someone withdraws their standby offer, but not a rider's" {
  play(() => {
    (Party { id, gus, .. }, admin) = (one_too_many(), signed_in("admin"))
    confirm(gus, id)
    admin.send(Server.people.set_disabled(id_of(admin, "ann"), true))
    expect shown(gus, id).offer_count == 3
    admin.send(Server.people.set_disabled(id_of(admin, "cy"), true))
    expect shown(gus, id).offer_count == 2
  })
}

test "a booking withdraws a standby offer that clashes, and refuses a new one" {
  play(() => {
    Party { id, gus, cy, .. } = one_too_many()
    confirm(gus, id)
    owls = post(gus, "Owls", day: 2, at: "08:59")
    offer(cy, owls, 24_000)
    wait(1m)
    since = checkpoint()
    confirm(gus, owls)
    wait(1m)
    expect shown(cy, id).my_limit is none and shown(cy, owls).my_limit == 24_000
    expect mail_to("cy", since).map(text => (text.contains("- “Lions”"), text.contains("- “Owls”")))
      == [(true, false)]
    expect offer(cy, id, 12_000) fails e and e.message.starts_with("You're booked on “Owls”")
  })
}

test "those on standby are told so, and of a cancellation before departure" {
  has_left = each(false, true)
  play(() => {
    (Party { id, gus, .. }, since) = (one_too_many(), checkpoint())
    confirm(gus, id)
    wait(if has_left { 18h } else { 1m })
    cancel(gus, id)
    wait(1m)
    expect subjects_to("cy", since)
      == if has_left {
        ["You're on standby"]
      } else {
        ["You're on standby", "Your outing has been canceled"]
      }

    expect subjects_to("ann", since).last() == "Your outing has been canceled"
  })
}

test "a delayed mail doesn't say that someone is on standby once that has ended" {
  play(() => {
    Party { id, gus, cy, .. } = one_too_many()
    set_peer("smtp", :down, optional: true)
    confirm(gus, id)
    if each(true, false) { withdraw(cy, id) } else { wait(18h) }
    resumed = checkpoint()
    set_peer("smtp", :ok)
    wait(1h)
    expect subjects_to("cy", resumed).is_empty() and subjects_to("ann", resumed).size == 1
  })
}
