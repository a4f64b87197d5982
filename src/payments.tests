import test_tabs { css }
import server/scenarios { TestClient, becomes_true }
import ./account { joined, signed_in }
import ./board
import ./helpers { cancel, confirm, new_guide, offer, post }
import ./main { play }

with scenarios

// Returns the outing's id. The riders are booked on it at a third of 10,000.
fn booked_outing(guide: TestClient, riders: [TestClient]) -> Text {
  id = post(guide, "Lions", cost: 10_000, places: 3)
  for rider in riders { offer(rider, id, 5_000) }
  confirm(guide, id)
  id
}

test "a guide ticks off the shares, and each rider sees only their own" with test_tabs {
  play(() => {
    (gus, riders) = (new_guide("gus"), ["ann", "bo", "cy"].map(name => joined(name)))
    id = booked_outing(gus, riders)
    tab = gus.open_tab("/outings/{id}")
    tab.click("bo has paid")
    expect tab.is_visible("KSh 3,334 paid, and KSh 6,668 to come.")
    expect riders[1].open_tab("/outings/{id}").is_visible("gus has marked your share as paid.")
    expect riders[0].send(Server.board.outing(id)).paid_ids.is_empty()

    for name in ["ann", "cy"] { tab.click("{name} has paid") }
    expect tab.is_visible("Everyone has paid.")
    tab.click("bo has paid")
    cancel(gus, id)
    expect becomes_true(15s, () => tab.has_text(css(".takings"), "KSh 6,668 to refund."))
    expect riders[0].open_tab("/outings/{id}").is_visible("You had paid, so ask gus for a refund.")
    expect riders[1].open_tab("/outings/{id}").is_visible("Nobody goes.")
  })
}

test "only the guide marks a share as paid, and only for someone who is booked" {
  play(() => {
    (gus, riders) = (new_guide("gus"), ["ann", "bo", "cy"].map(name => joined(name)))
    id = booked_outing(gus, riders)
    ann_id = gus.send(Server.board.outing(id)).riders[0].id
    for other in [copy riders[0], new_guide("hal"), signed_in("admin")] {
      expect other.send(Server.payments.set_paid(ann_id, id, true)) fails e and e.kind is :forbidden
    }

    expect gus.send(Server.payments.set_paid(ann_id, post(gus, "Owls"), true)) fails e
      and e.message == "They aren't booked on this outing."
  })
}
