// What it takes for a guide's screen to record a tick, or to clear a refund.
import test_tabs { BrowserTab, css }
import server/scenarios { TestClient, becomes_true, wait }
import ../share/money { shillings }
import ./account { joined, signed_in }
import ./board
import ./helpers {
  approve, ask_to_leave, booked, cancel, confirm_by, new_guide, offer, refunds, shown, tick,
}
import ./main { play }

with scenarios, test_tabs

// Ann and Bo are booked on Gus's outing at 12,000, and Ann is ticked. Cy would join at 8,000.
fn outing_with_ann_ticked() -> (TestClient, Text) {
  gus = new_guide("gus")
  id = booked(gus, [joined("ann"), joined("bo")], 12_000)
  tick(gus, id, "ann")
  offer(joined("cy"), id, 8_000)
  (gus, id)
}

fn question(tab: BrowserTab) -> Text { tab.texts(css("dialog h2")).join("") }

fn paid_count(guide: TestClient, id: Str) -> Int {
  guide.send(Server.board.outing(id)).paid_ids.size
}

test "paying back asks first, so a second click on the same spot clears nobody else's refund" {
  play(() => {
    ((gus, id), bo) = (outing_with_ann_ticked(), signed_in("bo"))
    tick(gus, id, "bo")
    ask_to_leave(bo, id)
    offer(joined("di"), id, 8_000)
    approve(gus, id)
    tab = gus.open_tab("/outings/{id}")
    tab.click("ann has been paid back")
    expect refunds(gus, id) == ["ann 4000", "bo 12000"]
    expect question(tab) == "Have you paid KSh 4,000 back to ann?"
    tab.click("Not yet")
    expect refunds(gus, id) == ["ann 4000", "bo 12000"]

    tab.click("ann has been paid back")
    tab.click("Yes, it's paid back")
    expect refunds(gus, id) == ["bo 12000"]
    wait(700ms)
    tab.click(css(".refunds > li:first-child button"))
    expect question(tab) == "Have you paid KSh 12,000 back to bo?"
    expect tab.texts(css(".due")) == ["bo is due KSh 12,000"] and refunds(bo, id) == ["bo 12000"]
    tab.click("Yes, it's paid back")
    expect refunds(gus, id).is_empty() and refunds(bo, id).is_empty()
  })
}

test "a double click on a rider's box leaves their refund" {
  play(() => {
    (gus, id) = outing_with_ann_ticked()
    approve(gus, id)
    tab = gus.open_tab("/outings/{id}")
    tab.double_click("ann has paid")
    wait(5s)
    expect refunds(gus, id) == ["ann 4000"]
  })
}

test "both halves of a double click count on a box with no refund" {
  play(() => {
    (gus, id) = outing_with_ann_ticked()
    tab = gus.open_tab("/outings/{id}")
    for name in ["ann", "bo"] {
      tab.double_click("{name} has paid")
      wait(5s)
      expect tab.is_checked("ann has paid") and paid_count(gus, id) == 1
    }
  })
}

test "unticking asks first just when it would clear a refund" {
  play(() => {
    ((gus, id), is_canceled) = (outing_with_ann_ticked(), each(false, true))
    approve(gus, id)
    if is_canceled { cancel(gus, id) }
    (tab, due) = (gus.open_tab("/outings/{id}"), if is_canceled { 12_000 } else { 4_000 })
    tab.click("ann has paid")
    expect refunds(gus, id) == ["ann {due}"]
    expect question(tab) == "Untick ann, and clear their refund of KSh {due.with_commas()}?"
    tab.click("Keep the tick")
    expect tab.is_checked("ann has paid") and refunds(gus, id) == ["ann {due}"]

    if not is_canceled {
      for count in [2, 1] {
        tab.click("bo has paid")
        expect question(tab) == "" and paid_count(gus, id) == count
      }
    }

    tab.click("ann has paid")
    tab.click("Untick")
    expect not tab.is_checked("ann has paid")
    expect paid_count(gus, id) == 0 and refunds(gus, id).is_empty()
  })
}

test "an untick fails if its screen doesn't show the refund yet" {
  play(() => {
    (gus, id) = outing_with_ann_ticked()
    tab = gus.open_tab("/outings/{id}")
    tab.set_network(:late_request(2s))
    tab.click("ann has paid")
    approve(gus, id)
    wait(15s)
    expect refunds(gus, id) == ["ann 4000"] and tab.is_checked("ann has paid")
    expect tab.has_text(css("body"), "The amount has changed, so nothing was recorded.")
  })
}

test "a tick or a refund is stopped if its amount has changed since the screen was loaded" {
  play(() => {
    (gus, ann) = (new_guide("gus"), joined("ann"))
    id = booked(gus, [ann, joined("bo")], 12_000)
    tick(gus, id, "ann")
    offer(joined("cy"), id, 8_000)
    approve(gus, id)
    (tab, is_tick) = (gus.open_tab("/outings/{id}"), each(true, false))
    offer(joined("di"), id, 6_000)
    approve(gus, id)
    expect becomes_true(15s, () => tab.is_visible("ann is due KSh 6,000"))
    controls: List<Text> = if is_tick {
      ["bo has paid"]
    } else {
      ["ann has been paid back", "Yes, it's paid back"]
    }

    for control in controls { tab.click(control) }
    expect tab.has_text(css("body"), "changed") and not tab.is_checked("bo has paid")
    expect tab.texts(css(".takings"))
      == ["KSh 6,000 paid, and KSh 18,000 to come. KSh 6,000 to refund."]
    for control in controls { tab.click(control) }
    expect tab.texts(css(".takings"))[0]
      == if is_tick {
        "KSh 12,000 paid, and KSh 12,000 to come. KSh 6,000 to refund."
      } else {
        "KSh 6,000 paid, and KSh 18,000 to come."
      }
  })
}

// The refund changes while the question is open, by the guide's own slow save or on another device.
test "an answer only counts for the amount that its question named" {
  (control, answer) =
    each(("ann has paid", "Untick"), ("ann has been paid back", "Yes, it's paid back"))
  is_own_save = each(true, false)
  play(() => {
    (gus, id) = outing_with_ann_ticked()
    approve(gus, id)
    offer(joined("di"), id, 6_000)
    tab = gus.open_tab("/outings/{id}")
    if is_own_save {
      tab.set_network(:late_request(1s))
      confirm_by(tab, "Confirm the change")
    }

    tab.click(control)
    if not is_own_save { approve(gus, id) }
    wait(5s)
    expect question(tab).contains("KSh 4,000") and refunds(gus, id) == ["ann 6000"]
    tab.click(answer)
    expect refunds(gus, id) == ["ann 6000"] and tab.is_checked("ann has paid")
    expect tab.has_text(css("body"), "The amount has changed, so nothing was recorded.")
    tab.click(control)
    expect question(tab).contains("KSh 6,000")
    tab.click(answer)
    expect refunds(gus, id).is_empty()
  })
}

table Control | label: Str               | person: Str | accept: Str {
  anns_box    | "ann has paid"           | "ann"       | "Untick"
  bos_box     | "bo has paid"            | "bo"        | "Untick"
  anns_refund | "ann has been paid back" | "ann"       | "Yes, it's paid back"
  bos_refund  | "bo has been paid back"  | "bo"        | "Yes, it's paid back"
}

// What Gus does on another device.
type Elsewhere = nothing | lowers_the_share | cancels

// He presses a control, and answers any question. The news from elsewhere may not have come yet.
data Press {
  before: Elsewhere,
  control: Control,
  is_double: Bool,
  meanwhile: Elsewhere,
  accepts: Bool,
  is_behind: Bool,
}

type Presses = List<Press> where it.size <= 4

fn do_elsewhere(gus: TestClient, id: Str, what: Elsewhere) {
  listing = shown(gus, id)
  if listing.phase is :canceled { return }
  match what {
    :nothing => {}
    :lowers_the_share => {
      offer(joined("rider{listing.group_size}"), id, 24_000.ceil_div(listing.group_size + 1))
      approve(gus, id)
    }
    :cancels => cancel(gus, id)
  }
}

// Takes a step on the screen. A refund may only fall if `agreed`, the question that the step
// accepts, has that person and all that they were due.
fn check_refunds_last(gus: TestClient, id: Str, agreed: Str, step: fn()) {
  before = gus.send(Server.board.outing(id)).refunds
  step()
  wait(5s)
  after = gus.send(Server.board.outing(id)).refunds
  for refund in before {
    if not after.has(refund) {
      expect agreed.contains(" {refund.name}") and agreed.contains(shillings(refund.amount))
    }
  }
}

test "whatever a guide presses, a refund only goes once he has agreed to its owner and its amount" (
  presses: Presses,
) {
  set_time_limit(5m)
  play(() => {
    gus = new_guide("gus")
    id = booked(gus, [joined("ann"), joined("bo")], 12_000, places: 10)
    for name in ["ann", "bo"] { tick(gus, id, name) }
    tab = gus.open_tab("/outings/{id}")
    for press in presses {
      do_elsewhere(gus, id, press.before)
      if not press.is_behind { wait(5s) }
      label = press.control.label
      check_refunds_last(gus, id, "", () => if tab.is_visible(label) {
        if press.is_double { tab.double_click(label) } else { tab.click(label) }
      })

      do_elsewhere(gus, id, press.meanwhile)
      if not press.is_behind { wait(5s) }
      asked = question(tab)
      if asked != "" {
        expect asked.contains(" {press.control.person}")
        check_refunds_last(gus, id, if press.accepts { asked } else { "" }, () => {
          if press.accepts { tab.click(press.control.accept) } else { tab.press("escape") }
        })
      }

      // Once it has caught up, the screen has the refunds and the ticks that are saved.
      wait(5s)
      detail = gus.send(Server.board.outing(id))
      expect tab.texts(css(".due"))
        == detail.refunds.map(refund => "{refund.name} is due {shillings(refund.amount)}")
      expect detail.riders.all(
        rider => tab.is_checked("{rider.name} has paid") == detail.paid_ids.has(rider.id)
      )
    }
  })
}
