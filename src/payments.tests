import calls { Edit }
import tasks
import test_tabs { css }
import server/scenarios { TestClient, becomes_true, checkpoint, kill, start, wait }
import ./account { joined, signed_in }
import ./board
import ./helpers {
  approval, approve, ask_to_leave, booked, cancel, confirm, mail_to, new_guide, offer, paying_back,
  post, proposed, refunds, rider_names, subjects_to, tick, ticking, wait_until,
}
import ./main { play }

with scenarios

test "a guide ticks off the shares, and each rider sees only their own" with test_tabs {
  play(() => {
    (gus, riders) = (new_guide("gus"), ["ann", "bo", "cy"].map(name => joined(name)))
    id = booked(gus, riders, 5_000, cost: 10_000, places: 3)
    tab = gus.open_tab("/outings/{id}")
    tab.click("bo has paid")
    expect tab.is_visible("KSh 3,334 paid, and KSh 6,668 to come.")
    expect riders[1].open_tab("/outings/{id}").is_visible("gus has marked your share as paid.")
    expect riders[0].send(Server.board.outing(id)).paid_ids.is_empty()

    for name in ["ann", "cy"] { tab.click("{name} has paid") }
    expect tab.is_visible("Everyone has paid.")
    tab.click("bo has paid")
    cancel(gus, id)
    expect becomes_true(15s, () => tab.has_text(css(".takings"), "KSh 6,668 to refund."))
    (anns, bos) = (riders[0].open_tab("/outings/{id}"), riders[1].open_tab("/outings/{id}"))
    expect anns.is_visible("You're due a refund of KSh 3,334 from gus.")
    expect bos.is_visible("Nobody goes.") and not bos.screen().contains("refund")

    tab.click("ann has been paid back")
    tab.click("Yes, it's paid back")
    expect tab.texts(css(".takings")) == ["KSh 3,334 to refund."]
    expect tab.texts(css(".due")) == ["cy is due KSh 3,334"]
    expect becomes_true(15s, () => not anns.screen().contains("refund"))
    tab.click("cy has been paid back")
    tab.click("Yes, it's paid back")
    expect tab.is_visible("There's nothing to refund.")
  })
}

test "only the guide marks a share as paid, and only for someone who is booked" {
  play(() => {
    (gus, riders) = (new_guide("gus"), ["ann", "bo", "cy"].map(name => joined(name)))
    id = booked(gus, riders, 5_000, cost: 10_000, places: 3)
    (ann_id, share) = (gus.send(Server.board.outing(id)).riders[0].id, Seen.of(Shillings(3_334)))
    for other in [copy riders[0], new_guide("hal"), signed_in("admin")] {
      expect other.send(ticking(gus, id, "ann")) fails e and e.kind is :forbidden
    }

    expect gus.send(
      Server.payments.set_paid(ann_id, post(gus, "Owls"), true, share, Seen.of(0))
    ) fails e and e.message == "They aren't booked on this outing."
  })
}

test "a tick for another amount than the share fails, but unticking doesn't look at the share" {
  play(() => {
    (gus, riders) = (new_guide("gus"), ["ann", "bo", "cy"].map(name => joined(name)))
    id = booked(gus, riders, 5_000, cost: 10_000, places: 3)
    (ann_id, wrong) =
      (gus.send(Server.board.outing(id)).riders[0].id, Seen.of(Shillings(each(3_333, 3_335))))
    expect gus.send(Server.payments.set_paid(ann_id, id, true, wrong, Seen.of(0))) fails e
      and e.message.starts_with("The amount has changed")
    tick(gus, id, "ann")
    gus.send(Server.payments.set_paid(ann_id, id, false, wrong, Seen.of(0)))
    expect gus.send(Server.board.outing(id)).paid_ids.is_empty()
  })
}

test "an untick fails unless it names the refund as it stands" {
  play(() => {
    gus = new_guide("gus")
    id = booked(gus, [joined("ann"), joined("bo")], 12_000)
    tick(gus, id, "ann")
    shown_none = ticking(gus, id, "ann", has_paid: false)
    offer(joined("cy"), id, 8_000)
    approve(gus, id)
    shown_less = ticking(gus, id, "ann", has_paid: false)
    cancel(gus, id)
    for stale in [shown_none, shown_less] {
      expect gus.send(stale) fails e and e.message.starts_with("The amount has changed")
    }

    expect refunds(gus, id) == ["ann 12000"]
    gus.send(ticking(gus, id, "ann", has_paid: false))
    expect refunds(gus, id).is_empty() and gus.send(Server.board.outing(id)).paid_ids.is_empty()
  })
}

test "only the guide and its owner see a refund, and only the guide pays it back, once" {
  play(() => {
    (gus, riders) = (new_guide("gus"), ["ann", "bo", "cy"].map(name => joined(name)))
    (id, admin) = (booked(gus, riders, 5_000, cost: 10_000, places: 3), signed_in("admin"))
    tick(gus, id, "ann")
    expect refunds(gus, id).is_empty()
    cancel(admin, id)
    tick(gus, id, "bo")  // He had paid, but Gus hadn't recorded it.
    expect [gus, riders[0], riders[2], admin].map(person => refunds(person, id))
      == [["ann 3334", "bo 3334"], ["ann 3334"], [], []]

    loaded = paying_back(gus, id, "ann")
    for other in [copy riders[0], new_guide("hal"), admin] {
      expect other.send(loaded) fails e and e.kind is :forbidden
    }

    gus.send(loaded)
    expect gus.send(loaded) fails e and e.message.starts_with("The amount has changed")
    expect refunds(gus, id) == ["bo 3334"]
  })
}

fn takings(guide: TestClient, id: Str) -> Text {
  tab = guide.open_tab("/outings/{id}")
  text = tab.texts(css(".takings")).join("")
  tab.close()
  text
}

test "when the share falls, what was paid beyond it is a refund" with test_tabs {
  play(() => {
    (gus, riders) = (new_guide("gus"), ["ann", "bo", "cy"].map(name => joined(name)))
    id = booked(gus, riders, 8_334, cost: 25_000, places: 5)
    tick(gus, id, "ann")
    stale = ticking(gus, id, "bo")
    offer(joined("di"), id, 6_249)
    expect proposed(gus, id) == "nobody"
    offer(joined("eve"), id, 5_000)
    expect proposed(gus, id) == "di eve at 5000"
    wait(1m)
    since = checkpoint()
    approve(gus, id)
    wait(1m)
    expect ["ann", "bo", "cy"].all(
      name => subjects_to(name, since) == ["Your share is now KSh 5,000"]
    )
    expect mail_to("ann", since)[0].contains("You're due a refund of KSh 3,334 from gus.")
    expect ["bo", "cy", "di", "eve"].all(name => not mail_to(name, since)[0].contains("refund"))

    totals = "KSh 5,000 paid, and KSh 20,000 to come."
    expect takings(gus, id) == "{totals} KSh 3,334 to refund."
    kill()
    start([])
    expect gus.send(stale) fails e and e.message.starts_with("The amount has changed")
    tick(gus, id, "ann")  // A second tick doesn't wipe out her refund.
    expect takings(gus, id) == "{totals} KSh 3,334 to refund."
    gus.send(paying_back(gus, id, "ann"))
    expect takings(gus, id) == totals
    expect riders[0].open_tab("/outings/{id}").is_visible("gus has marked your share as paid.")
  })
}

test "a replaced rider keeps their refund, and a cancellation makes one of all that's held"
    with test_tabs {
  play(() => {
    (gus, ann, bo) = (new_guide("gus"), joined("ann"), joined("bo"))
    id = booked(gus, [ann, bo], 12_000)
    for name in ["ann", "bo"] { tick(gus, id, name) }
    ask_to_leave(bo, id)
    for name in ["cy", "di"] { offer(joined(name), id, 8_000) }
    wait(1m)
    replaced = checkpoint()
    approve(gus, id)
    wait(1m)
    expect mail_to("bo", replaced) == [
      "Someone has taken your place on “Lions” on 6 March 2027 at 06:00 EAT, as you asked. You owe nothing. You're due a refund of KSh 12,000 from gus.\n\nhttps://app.example/outings/{id}\n",
    ]
    expect [ann, bo].map(person => refunds(person, id)) == [["ann 4000"], ["bo 12000"]]
    expect takings(gus, id) == "KSh 8,000 paid, and KSh 16,000 to come. KSh 16,000 to refund."

    tick(gus, id, "cy")
    gus.send(paying_back(gus, id, "ann"))
    offer(joined("eve"), id, 100)
    since = checkpoint()
    cancel(gus, id)
    wait(1m)
    expect takings(gus, id) == "KSh 28,000 to refund."
    expect refunds(gus, id) == ["ann 8000", "bo 12000", "cy 8000"]
    expect ["ann", "cy", "di", "eve"].all(
      name => subjects_to(name, since) == ["Your outing has been canceled"]
    )
    expect subjects_to("bo", since).is_empty()
    expect bo.open_tab("/mine").texts(css(".past .refund")) == ["You're due a refund of KSh 12,000"]
  })
}

test "someone who is booked again before they're paid back isn't asked to pay twice" {
  play(() => {
    (gus, bo) = (new_guide("gus"), joined("bo"))
    id = booked(gus, [joined("ann"), bo], 12_000)
    tick(gus, id, "bo")
    ask_to_leave(bo, id)
    offer(joined("cy"), id, 12_000)
    approve(gus, id)
    wait(1m)
    (stale, since) = (paying_back(gus, id, "bo"), checkpoint())
    offer(bo, id, 8_000)
    approve(gus, id)
    wait(1m)
    expect mail_to("bo", since)[0].contains(
      "Your share is KSh 8,000, which gus has marked as paid. You're due a refund of KSh 4,000"
    )
    expect gus.send(stale) fails e and e.code == "changed_elsewhere"
    expect refunds(gus, id) == ["bo 4000"]
  })
}

test "a refund stays its owner's when two riders have one name" {
  play(() => {
    (gus, ann, bo) = (new_guide("gus"), joined("ann"), joined("bo"))
    id = booked(gus, [ann, bo], 12_000)
    tick(gus, id, "bo")
    _ = bo.send(Server.account.rename(Edit.of("bo", "ann")))
    expect rider_names(gus, id) == ["ann", "ann"]
    offer(joined("cy"), id, 8_000)
    approve(gus, id)
    expect [gus, bo, ann].map(person => refunds(person, id)) == [["ann 4000"], ["ann 4000"], []]
  })
}

test "a night outing can't be canceled after midnight, and its shares are then still owed"
    with test_tabs {
  is_in_time = each(true, false)
  play(() => {
    gus = new_guide("gus")
    id = post(gus, "Lions", at: "23:30")
    for name in ["ann", "bo"] { offer(joined(name), id, 12_000) }
    confirm(gus, id)
    tick(gus, id, "ann")
    wait_until("23:59")
    if is_in_time {
      cancel(gus, id)
      expect refunds(gus, id) == ["ann 12000"]
    } else {
      wait(2m)
      for person in [copy gus, signed_in("admin")] {
        expect cancel(person, id) fails e and e.message == "This outing's time has passed."
      }

      tick(gus, id, "bo")
      expect takings(gus, id) == "Everyone has paid."
    }
  })
}

test "a tick after a proposal records only the new share, and not for someone who was replaced"
    with test_tabs {
  play(() => {
    (gus, bo) = (new_guide("gus"), joined("bo"))
    id = booked(gus, [joined("ann"), bo], 12_000)
    stale = ticking(gus, id, "bo")
    ask_to_leave(bo, id)
    for name in ["cy", "di"] { offer(joined(name), id, 8_000) }
    approve(gus, id)
    tick(gus, id, "ann")
    expect takings(gus, id) == "KSh 8,000 paid, and KSh 16,000 to come."
    expect refunds(gus, id).is_empty()
    expect gus.send(stale) fails e and e.message == "They aren't booked on this outing."
  })
}

test "a tick that races a proposal records the share that the guide saw, or nothing" {
  play(() => {
    gus = new_guide("gus")
    id = booked(gus, [joined("ann"), joined("bo")], 12_000)
    offer(joined("cy"), id, 8_000)
    racers = [gus.new_call(ticking(gus, id, "ann")), gus.new_call(approval(gus, id))]
    simulate(only: [], () => {
      is_saved = tasks.map_index(2, i => racers[i].send().status() < 300)
      expect is_saved[1] and gus.send(Server.board.outing(id)).paid_ids.size == Int(is_saved[0])
      expect refunds(gus, id).join("") == if is_saved[0] { "ann 4000" } else { "" }
    })
  })
}

test "an untick that races a proposal either comes first, or leaves the refund" {
  play(() => {
    gus = new_guide("gus")
    id = booked(gus, [joined("ann"), joined("bo")], 12_000)
    tick(gus, id, "ann")
    offer(joined("cy"), id, 8_000)
    untick = ticking(gus, id, "ann", has_paid: false)
    racers = [gus.new_call(untick), gus.new_call(approval(gus, id))]
    simulate(only: [], () => {
      is_saved = tasks.map_index(2, i => racers[i].send().status() < 300)
      expect is_saved[1] and refunds(gus, id).join("") == if is_saved[0] { "" } else { "ann 4000" }
    })
  })
}
