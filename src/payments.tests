import test_tabs { css }
import server/scenarios { TestClient, becomes_true }
import ./account { joined, signed_in }
import ./board
import ./helpers { cancel, confirm, new_guide, offer, paying_back, post, refunds, tick, ticking }
import ./main { play }

with scenarios

// Returns the outing's id. The riders are booked on it at a third of 10,000.
fn booked_outing(guide: TestClient, riders: [TestClient]) -> Text {
  id = post(guide, "Lions", cost: 10_000, places: 3)
  for rider in riders { offer(rider, id, 5_000) }
  confirm(guide, id)
  id
}

test "a guide ticks off the shares, and each rider sees only their own" with test_tabs {
  play(() => {
    (gus, riders) = (new_guide("gus"), ["ann", "bo", "cy"].map(name => joined(name)))
    id = booked_outing(gus, riders)
    tab = gus.open_tab("/outings/{id}")
    tab.click("bo has paid")
    expect tab.is_visible("KSh 3,334 paid, and KSh 6,668 to come.")
    expect riders[1].open_tab("/outings/{id}").is_visible("gus has marked your share as paid.")
    expect riders[0].send(Server.board.outing(id)).paid_ids.is_empty()

    for name in ["ann", "cy"] { tab.click("{name} has paid") }
    expect tab.is_visible("Everyone has paid.")
    tab.click("bo has paid")
    cancel(gus, id)
    expect becomes_true(15s, () => tab.has_text(css(".takings"), "KSh 6,668 to refund."))
    (anns, bos) = (riders[0].open_tab("/outings/{id}"), riders[1].open_tab("/outings/{id}"))
    expect anns.is_visible("You're due a refund of KSh 3,334 from gus.")
    expect bos.is_visible("Nobody goes.") and not bos.screen().contains("refund")

    tab.click("ann has been paid back")
    expect tab.texts(css(".takings")) == ["KSh 3,334 to refund."]
    expect tab.texts(css(".due")) == ["cy is due KSh 3,334"]
    expect becomes_true(15s, () => not anns.screen().contains("refund"))
    tab.click("cy has been paid back")
    expect tab.is_visible("There's nothing to refund.")
  })
}

test "only the guide marks a share as paid, and only for someone who is booked" {
  play(() => {
    (gus, riders) = (new_guide("gus"), ["ann", "bo", "cy"].map(name => joined(name)))
    id = booked_outing(gus, riders)
    (ann_id, share) = (gus.send(Server.board.outing(id)).riders[0].id, Seen.of(Shillings(3_334)))
    for other in [copy riders[0], new_guide("hal"), signed_in("admin")] {
      expect other.send(ticking(gus, id, "ann")) fails e and e.kind is :forbidden
    }

    expect gus.send(Server.payments.set_paid(ann_id, post(gus, "Owls"), true, share)) fails e
      and e.message == "They aren't booked on this outing."
  })
}

test "a tick for another amount than the share fails, but unticking needs no amount" {
  play(() => {
    (gus, riders) = (new_guide("gus"), ["ann", "bo", "cy"].map(name => joined(name)))
    id = booked_outing(gus, riders)
    (ann_id, wrong) =
      (gus.send(Server.board.outing(id)).riders[0].id, Seen.of(Shillings(each(3_333, 3_335))))
    expect gus.send(Server.payments.set_paid(ann_id, id, true, wrong)) fails e
      and e.message.starts_with("The amount has changed")
    tick(gus, id, "ann")
    gus.send(Server.payments.set_paid(ann_id, id, false, wrong))
    expect gus.send(Server.board.outing(id)).paid_ids.is_empty()
  })
}

test "only the guide and its owner see a refund, and only the guide pays it back, once" {
  play(() => {
    (gus, riders) = (new_guide("gus"), ["ann", "bo", "cy"].map(name => joined(name)))
    (id, admin) = (booked_outing(gus, riders), signed_in("admin"))
    tick(gus, id, "ann")
    expect refunds(gus, id).is_empty()
    cancel(admin, id)
    tick(gus, id, "bo")  // He had paid, but Gus hadn't recorded it.
    expect [gus, riders[0], riders[2], admin].map(person => refunds(person, id))
      == [["ann 3334", "bo 3334"], ["ann 3334"], [], []]

    loaded = paying_back(gus, id, "ann")
    for other in [copy riders[0], new_guide("hal"), admin] {
      expect other.send(loaded) fails e and e.kind is :forbidden
    }

    gus.send(loaded)
    expect gus.send(loaded) fails e and e.message.starts_with("The amount has changed")
    expect refunds(gus, id) == ["bo 3334"]
  })
}
