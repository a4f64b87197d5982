import calls { Seen }
import tasks
import server/scenarios { TestClient, checkpoint, set_peer, wait }
import ./account { joined, signed_in }
import ./board
import ./helpers {
  approval, approve, ask_to_leave, booked, confirm, leavers, mail_to, new_guide, offer, plan_for,
  post, proposed, refunds, rider_names, shown, standings, subjects_to, take_back, tick, update,
  withdraw,
}
import ./main { play }
import ./people { id_of }
import ./guiding
import ./leaving

with scenarios

data Cast {
  gus: TestClient,
  ann: TestClient,
  bo: TestClient,
  cy: TestClient,
  di: TestClient,
  eve: TestClient,
}

fn cast() -> Cast {
  Cast {
    gus: new_guide("gus"),
    ann: joined("ann"),
    bo: joined("bo"),
    cy: joined("cy"),
    di: joined("di"),
    eve: joined("eve"),
  }
}

test "newcomers replace those who have asked to leave, and only then fill empty windows" {
  play(() => {
    Cast { gus, ann, bo, cy, di, eve } = cast()
    id = booked(gus, [ann, bo], 12_000)
    offer(cy, id, 8_000)
    expect proposed(gus, id) == "cy at 8000" and shown(cy, id).standby?.share == 8_000
    ask_to_leave(bo, id)
    expect proposed(gus, id) == "nobody" and shown(cy, id).standing is :priced_out
    expect shown(cy, id).standby?.entry_share == 12_000
    offer(di, id, 8_000)
    expect proposed(gus, id) == "cy di for bo at 8000"
    expect [ann, bo].map(rider => rider.send(Server.board.outing(id)).would_be_replaced)
      == [false, true]
    offer(eve, id, 6_000)
    expect proposed(gus, id) == "cy di eve for bo at 6000"
    take_back(bo, id)
    expect proposed(gus, id) == "cy di at 6000"
    expect standings([ann, bo, cy, di, eve], id)
      == [:going, :going, :would_join, :would_join, :waiting]
    expect rider_names(gus, id) == ["ann", "bo"] and shown(bo, id).share == 12_000
    expect [ann, cy, signed_in("admin")].all(other => proposed(other, id) == "nobody")
  })
}

test "standby keeps the rules of the line, and of disabling" {
  play(() => {
    Cast { gus, ann, bo, cy, di, .. } = cast()
    (id, admin) = (post(gus, "Lions", places: 2), signed_in("admin"))
    for (person, limit) in [(ann, 12_000), (bo, 12_000), (cy, 11_999)] { offer(person, id, limit) }
    confirm(gus, id)
    offer(di, id, each(12_000, 23_999))
    ask_to_leave(bo, id)
    expect standings([cy, di], id) == [:priced_out, :would_join]
    offer(cy, id, 12_000)
    expect standings([cy, di], id) == [:waiting, :would_join]
    admin.send(Server.people.set_disabled(id_of(admin, "di"), true))
    expect proposed(gus, id) == "cy for bo at 12000" and shown(cy, id).standing is :would_join

    expect offer(ann, id, 13_000) fails e and e.kind is :invalid
    expect withdraw(ann, id) fails e and e.kind is :invalid
    for other in [gus, admin] {
      expect ask_to_leave(other, id) fails e and e.kind is :forbidden
    }

    expect shown(ann, id).standby?.places == 1
  })
}

test "a rider hands on their place, and may then stand by behind the others" {
  play(() => {
    Cast { gus, ann, bo, cy, di, .. } = cast()
    (names, start) = (["ann", "bo", "cy", "di", "gus"], checkpoint())
    id = booked(gus, [ann, bo, cy, di], 12_000, places: 2)
    wait(1m)
    expect ["cy", "di"].all(name => subjects_to(name, start) == ["You're on standby"])
    expect proposed(gus, id) == "nobody" and standings([cy, di], id) == [:waiting, :waiting]
    expect approve(gus, id) fails e and e.message == "Nobody on standby can join yet."

    ask_to_leave(bo, id)
    wait(1m)
    expect subjects_to("gus", start) == ["A rider has asked to leave"]
    expect ann.send(Server.board.upcoming())[0].standby?.places == 1 and leavers(ann, id).is_empty()
    expect proposed(gus, id) == "cy for bo at 12000" and shown(di, id).standing is :waiting
    since = checkpoint()
    approve(gus, id)
    wait(1m)
    expect names.map(name => subjects_to(name, since))
      == [[], ["Your place has been taken"], ["You're booked, for KSh 12,000"], [], []]
    expect rider_names(cy, id) == ["ann", "cy"] and rider_names(bo, id).is_empty()
    expect (shown(bo, id).standing, shown(bo, id).my_limit) == (:released, none)

    offer(bo, id, 12_000)
    expect bo.send(Server.board.mine()).active.size == 1
    ask_to_leave(ann, id)
    expect proposed(gus, id) == "di for ann at 12000"
  })
}

test "a confirmation fails once another rider would leave, and it all closes at departure" {
  play(() => {
    Cast { gus, ann, bo, cy, di, eve } = cast()
    id = booked(gus, [ann, bo, cy], 8_000, places: 3)
    for rider in [cy, ann] { ask_to_leave(rider, id) }
    offer(di, id, 8_000)
    expect proposed(gus, id) == "di for cy at 8000"
    loaded = approval(gus, id)
    take_back(cy, id)
    ask_to_leave(cy, id)
    expect gus.send(loaded) fails e and e.code == "changed_elsewhere"
    expect proposed(gus, id) == "di for ann at 8000"
    approve(gus, id)

    wait(4 * 24h + 18h)
    expect rider_names(gus, id) == ["bo", "cy", "di"]
    expect (shown(cy, id).standing, shown(cy, id).share) == (:going, some(8_000))
    expect offer(eve, id, 8_000) fails e and e.message == "This outing's time has passed."
    expect ask_to_leave(bo, id) fails e and e.message == "This outing's time has passed."
    tick(gus, id, "cy")
    expect cy.send(Server.board.outing(id)).paid_ids.size == 1
  })
}

test "only its guide confirms a proposal, as it stands, and before departure" {
  play(() => {
    Cast { gus, ann, bo, cy, .. } = cast()
    id = booked(gus, [ann, bo], 12_000)
    offer(cy, id, 8_000)
    (loaded, proposal) = (approval(gus, id), gus.send(Server.board.outing(id)).proposal else never)
    for other in [ann, new_guide("hal"), signed_in("admin")] {
      expect other.send(loaded) fails e and e.kind is :forbidden
    }

    forged = Seen.of(some(Proposal { ..proposal, share: 7_999 }))
    expect gus.send(Server.guiding.confirm_proposal(id, forged)) fails e
      and e.code == "changed_elsewhere"
    wait(4 * 24h + 18h)
    expect gus.send(loaded) fails e and e.message == "This outing's time has passed."
    expect proposed(gus, id) == "nobody" and shown(cy, id).standing is :stood_by
  })
}

test "of a confirmation and a rider's change of mind that race, exactly one is saved" {
  play(() => {
    (gus, bo) = (new_guide("gus"), joined("bo"))
    id = booked(gus, [bo, joined("cy")], 24_000, places: 1)
    ask_to_leave(bo, id)
    racers = [gus.new_call(approval(gus, id)), bo.new_call(Server.leaving.set_leaving(id, false))]
    simulate(only: [], () => {
      is_saved = tasks.map_index(2, i => racers[i].send().status() < 300)
      expect is_saved[0] != is_saved[1]
      expect rider_names(gus, id).join("") == if is_saved[0] { "cy" } else { "bo" }
    })
  })
}

test "mail that waited for the relay has the latest share, and no news that has stopped being true" {
  has_new_point = each(false, true)
  play(() => {
    Cast { gus, ann, bo, cy, di, .. } = cast()
    id = post(gus, "Lions")
    for (person, limit) in [(ann, 12_000), (bo, 12_000), (cy, 7_000)] { offer(person, id, limit) }
    set_peer("smtp", :down, optional: true)
    confirm(gus, id)
    if has_new_point {
      var plan = plan_for("Lions")
      plan.description.meeting_point = "Sekenani Gate"
      update(gus, id, plan)
    }

    ask_to_leave(bo, id)
    for person in [cy, di] { offer(person, id, 8_000) }
    approve(gus, id)
    since = checkpoint()
    set_peer("smtp", :ok)
    wait(1h)
    booking = "You're booked, for KSh 8,000"
    expect subjects_to("ann", since).has(booking)
    expect ["bo", "cy", "di", "gus"].map(name => subjects_to(name, since))
      == [["Your place has been taken"], [booking], [booking], []]
    expect since.outgoing_calls("MAIL")
      .all(mail => not mail.contains("12,000") and not mail.contains("standby"))
  })
}

test "a disabled rider's request still stands, and they're mailed of their refund" {
  play(() => {
    (Cast { gus, ann, bo, cy, .. }, admin) = (cast(), signed_in("admin"))
    id = booked(gus, [ann, bo], 12_000, places: 2)
    tick(gus, id, "bo")
    ask_to_leave(bo, id)
    admin.send(Server.people.set_disabled(id_of(admin, "bo"), true))
    offer(cy, id, 12_000)
    expect proposed(gus, id) == "cy for bo at 12000"
    wait(1m)
    since = checkpoint()
    approve(gus, id)
    wait(1m)
    expect subjects_to("bo", since) == ["Your place has been taken"]
    expect mail_to("bo", since)[0].contains("You're due a refund of KSh 12,000 from gus.")
    expect refunds(gus, id) == ["bo 12000"]
  })
}
