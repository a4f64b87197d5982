// A guide confirms from a screen on which the group has changed since it was loaded.
// confirming.tests and proposals.tests have the server's side of that, without the page.
import test_tabs { css }
import server/scenarios { TestClient, becomes_true, wait }
import ./account { joined, sign_in_by_form }
import ./board
import ./helpers {
  approve, ask_to_leave, booked, confirm_by, new_guide, offer, post, rider_names, shown, take_back,
  tick, verdict, withdraw,
}
import ./main { play }

with scenarios, test_tabs

const stopped = "The group or its price has changed"

test "a confirmation is stopped if the group has changed since the screen was loaded" {
  play(() => {
    (gus, ann) = (new_guide("gus"), joined("ann"))
    id = post(gus, "Lions", cost: 900)
    if each(true, false) { offer(ann, id, 900) }
    tab = gus.open_tab("/outings/{id}")
    offer(ann, id, 900)
    offer(joined("bo"), id, 450)
    expect becomes_true(15s, () => tab.is_visible("2 would go, at KSh 450 each"))
    confirm_by(tab, "Confirm the outing")
    expect tab.has_text(css("body"), stopped) and shown(gus, id).phase is :open
    confirm_by(tab, "Confirm the outing")
    expect verdict(tab)
      == "2 booked, at KSh 450 each | That makes KSh 900, which is exactly the cost."
  })
}

test "a confirmation is stopped if the group changes while the question is open" {
  play(() => {
    gus = new_guide("gus")
    id = post(gus, "Lions", cost: 900)
    offer(joined("ann"), id, 900)
    tab = gus.open_tab("/outings/{id}")
    tab.click("Confirm the outing")
    offer(joined("bo"), id, 450)
    wait(15s)
    tab.click("Confirm")
    expect tab.has_text(css("body"), stopped) and shown(gus, id).phase is :open
  })
}

test "a confirmation fails if the group changes while it's on its way" {
  play(() => {
    (gus, ann, bo) = (new_guide("gus"), joined("ann"), joined("bo"))
    id = post(gus, "Lions", cost: 900, places: 1)
    for person in [copy ann, bo] { offer(person, id, 900) }
    tab = gus.open_tab("/outings/{id}")
    tab.set_network(:late_request(2s))
    confirm_by(tab, "Confirm the outing")
    withdraw(ann, id)
    expect becomes_true(15s, () => tab.has_text(css("body"), stopped))
    expect becomes_true(15s, () => tab.texts(css(".riders .name")) == ["bo"])
    expect shown(gus, id).phase is :open
  })
}

test "a proposal's confirmation is stopped if it has changed since the screen was loaded" {
  play(() => {
    (gus, ann, bo) = (new_guide("gus"), joined("ann"), joined("bo"))
    id = booked(gus, [ann, bo], 12_000, places: 2)
    for rider in [bo, ann] { ask_to_leave(rider, id) }
    offer(joined("cy"), id, 12_000)
    tab = gus.open_tab("/outings/{id}")
    take_back(bo, id)
    expect becomes_true(15s, () => tab.has_text(css(".proposal"), "ann would leave."))
    for expected in ["ann bo", "bo cy"] {
      confirm_by(tab, "Confirm the change")
      expect rider_names(gus, id).join(" ") == expected
    }
  })
}

test "a tick doesn't let a changed proposal through at the first try" {
  (has_changed, pause) = (each(true, false), each(0s, 1m, 11m, 3h))
  play(() => {
    (gus, people) = (new_guide("gus"), ["ann", "bo", "cy", "di"].map(name => joined(name)))
    id = booked(gus, people, 12_000, places: 2)
    ask_to_leave(people[1], id)
    tab = gus.open_tab("/outings/{id}")
    if has_changed { withdraw(people[2], id) }
    wait(pause)
    tab.click("ann has paid")
    confirm_by(tab, "Confirm the change")
    expect gus.send(Server.board.outing(id)).paid_ids.size == 1
    if has_changed {
      expect rider_names(gus, id) == ["ann", "bo"] and tab.has_text(css("body"), stopped)
      confirm_by(tab, "Confirm the change")
    }

    expect rider_names(gus, id) == ["ann", if has_changed { "di" } else { "cy" }]
  })
}

test "nor does a cancellation that didn't get through, for an outing's changed group" {
  play(() => {
    (gus, ann) = (new_guide("gus"), joined("ann"))
    id = post(gus, "Lions", places: 1)
    for person in [copy ann, joined("bo")] { offer(person, id, 24_000) }
    tab = gus.open_tab("/outings/{id}")
    withdraw(ann, id)
    wait(11m)
    tab.click("Cancel the outing")
    tab.type("What should people be told?", "The river is up.")
    tab.set_network(:offline)
    tab.click("Cancel it")
    wait(1m)
    tab.set_network(:ok)
    wait(1m)
    tab.click("Keep it")
    confirm_by(tab, "Confirm the outing")
    expect shown(gus, id).phase is :open and tab.has_text(css("body"), stopped)
    confirm_by(tab, "Confirm the outing")
    expect shown(gus, id).phase is :confirmed and rider_names(gus, id) == ["bo"]
  })
}

test "a change that comes with signing in again stops nothing, but one that was shown before does" {
  has_seen_it = each(false, true)
  play(() => {
    (gus, ann) = (new_guide("gus"), joined("ann"))
    id = post(gus, "Lions", places: 1)
    for person in [copy ann, joined("bo")] { offer(person, id, 24_000) }
    tab = gus.open_tab("/outings/{id}")
    tab.click("Confirm the outing")  // A page that's never touched is reloaded as its session ends.
    tab.click("Not yet")
    if has_seen_it { withdraw(ann, id) }
    wait(15s)
    expect gus.post("/_calls/sign_out", "").status() == 204
    wait(15s)
    if not has_seen_it { withdraw(ann, id) }
    sign_in_by_form(tab, "gus", "a-password")
    wait(15s)
    confirm_by(tab, "Confirm the outing")
    expect (shown(ann, id).phase is :confirmed) != has_seen_it
  })
}

test "a group that changes back stops the first try, if the screen showed the change" {
  play(() => {
    (gus, bo) = (new_guide("gus"), joined("bo"))
    id = post(gus, "Lions")
    offer(joined("ann"), id, 24_000)
    tab = gus.open_tab("/outings/{id}")
    offer(bo, id, 12_000)
    wait(15s)
    withdraw(bo, id)
    wait(15s)
    for is_booked in [false, true] {
      confirm_by(tab, "Confirm the outing")
      expect (shown(gus, id).phase is :confirmed) == is_booked
    }
  })
}

table Pause | length: Duration {
  brief     | 5s
  long      | 11m
}

type Step =
  | withdraw  // by the first in line, whom the next replaces
  | pause(Pause)
  | hide  // the tab, which then gets no news until he next uses it
  | click_a_box
  | pay_back
  | decline
  | confirm

type Steps = List<Step> where it.size <= 6

test "whatever a guide does first, a try fails just if there's been a change since the last" (
  is_open: Bool,
  steps: Steps,
) {
  set_time_limit(5m)
  play(() => {
    gus = new_guide("gus")
    line = List.filled_by(steps.count(it => it is :withdraw) + 1, i => joined("p{i}"))
    id = if is_open { post(gus, "Lions", places: 1) } else { outing_with_a_refund(gus) }
    for person in line { offer(person, id, 24_000) }
    button = if is_open { "Confirm the outing" } else { "Confirm the change" }
    tab = gus.open_tab("/outings/{id}")
    var first = 0, has_changed = false, is_hidden = false
    for step in steps + [Step.confirm, :confirm] {
      if is_hidden and step is not :withdraw | :pause(_) {
        tab.show()
        is_hidden = false
      }

      match step {
        :withdraw => {
          withdraw(line[first], id)
          (first, has_changed) = (first + 1, true)
        }
        :pause(pause) => wait(pause.length)
        :hide => {
          tab.hide()
          is_hidden = true
        }
        :click_a_box => if not is_open { tab.click("bo has paid") }
        :pay_back => if tab.is_visible("ann has been paid back") {
          tab.click("ann has been paid back")
          tab.click("Yes, it's paid back")
        }
        :decline => {
          tab.click(button)
          tab.click("Not yet")
        }
        :confirm => {
          confirm_by(tab, button)
          is_booked = shown(gus, id).phase is :confirmed and rider_names(gus, id).has("p{first}")
          expect is_booked == not has_changed and tab.has_text(css("body"), stopped) == has_changed
          if is_booked { return }
          has_changed = false
        }
      }
    }
  })
}

// Ann is due 12,000, since Bo joined her, and has asked to leave.
fn outing_with_a_refund(gus: TestClient) -> Text {
  ann = joined("ann")
  id = booked(gus, [copy ann], 24_000, places: 2)
  tick(gus, id, "ann")
  offer(joined("bo"), id, 12_000)
  approve(gus, id)
  ask_to_leave(ann, id)
  id
}
