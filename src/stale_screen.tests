// A guide confirms from a screen on which the group has changed since it was loaded.
import test_tabs { BrowserTab, css }
import server/scenarios { TestClient, wait }
import ./account { joined }
import ./board
import ./helpers { ask_to_leave, booked, new_guide, offer, post, rider_names, shown, withdraw }
import ./main { play }

with scenarios, test_tabs

const stopped = "The group or its price has changed"

fn confirm_by(tab: BrowserTab, button: Str) {
  tab.click(button)
  tab.click("Confirm")
}

test "a tick doesn't let a changed proposal through at the first try" {
  (has_changed, pause) = (each(true, false), each(0s, 1m, 11m, 3h))
  play(() => {
    (gus, people) = (new_guide("gus"), ["ann", "bo", "cy", "di"].map(name => joined(name)))
    id = booked(gus, people, 12_000, places: 2)
    ask_to_leave(people[1], id)
    tab = gus.open_tab("/outings/{id}")
    if has_changed { withdraw(people[2], id) }
    wait(pause)
    tab.click("ann has paid")
    confirm_by(tab, "Confirm the change")
    expect gus.send(Server.board.outing(id)).paid_ids.size == 1
    if has_changed {
      expect rider_names(gus, id) == ["ann", "bo"] and tab.has_text(css("body"), stopped)
      confirm_by(tab, "Confirm the change")
    }

    expect rider_names(gus, id) == ["ann", if has_changed { "di" } else { "cy" }]
  })
}

test "nor does a cancellation that didn't get through, for an outing's changed group" {
  play(() => {
    (gus, ann) = (new_guide("gus"), joined("ann"))
    id = post(gus, "Lions", places: 1)
    for person in [copy ann, joined("bo")] { offer(person, id, 24_000) }
    tab = gus.open_tab("/outings/{id}")
    withdraw(ann, id)
    wait(11m)
    tab.click("Cancel the outing")
    tab.type("What should people be told?", "The river is up.")
    tab.set_network(:offline)
    tab.click("Cancel it")
    wait(1m)
    tab.set_network(:ok)
    wait(1m)
    tab.click("Keep it")
    confirm_by(tab, "Confirm the outing")
    expect shown(gus, id).phase is :open and tab.has_text(css("body"), stopped)
    confirm_by(tab, "Confirm the outing")
    expect shown(gus, id).phase is :confirmed and rider_names(gus, id) == ["bo"]
  })
}
