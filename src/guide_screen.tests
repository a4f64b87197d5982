// An outing's screen, as its guide uses it. stale_screen.tests has the confirmations that are out
// of date, and refund_screen.tests the ticks and refunds.
import test_tabs { css }
import server/scenarios { becomes_true, wait }
import ./account { joined, signed_in }
import ./helpers {
  approve, ask_to_leave, booked, confirm_by, new_guide, offer, post, rider_names, shown, tick,
  verdict,
}
import ./main { play }

with scenarios, test_tabs

test "a guide sees who would go and what it adds up to, and confirms them" {
  play(() => {
    gus = new_guide("gus")
    id = post(gus, "Lions", cost: 10_000, places: 4)
    expect gus.open_tab("/outings/{id}").is_disabled("Confirm the outing")
    for (name, limit) in [("di", 7_771), ("ann", 1_772), ("cy", 7_773), ("bo", 7_774)] {
      offer(joined(name), id, limit)
    }

    tab = gus.open_tab("/outings/{id}")
    expect verdict(tab)
      == "3 would go, at KSh 3,334 each | That makes KSh 10,002, which is KSh 2 over the cost from rounding up."
    expect tab.texts(css(".riders .name")) == ["di", "cy", "bo"]
    tab.click("Confirm the outing")
    expect tab.is_visible("Book 3 places at KSh 3,334 each?")
    expect tab.has_text(css("dialog"), "di, cy, and bo will go.")
    tab.click("Not yet")
    expect shown(gus, id).phase is :open
    confirm_by(tab, "Confirm the outing")
    expect tab.is_visible("3 booked, at KSh 3,334 each")
      and not tab.is_visible("Confirm the outing")
  })
}

test "a confirmation whose reply is lost still ends well" {
  play(() => {
    gus = new_guide("gus")
    id = post(gus, "Lions", cost: 900)
    offer(joined("ann"), id, 900)
    tab = gus.open_tab("/outings/{id}")
    tab.set_network(:lost_reply(1))
    confirm_by(tab, "Confirm the outing")
    wait(45s)
    expect tab.is_visible("1 booked, at KSh 900 each") and not tab.has_text(css("body"), "already")
    expect rider_names(gus, id) == ["ann"]
  })
}

test "its guide or an admin cancels an outing with a reason, and nobody else has the button" {
  play(() => {
    gus = new_guide("gus")
    address = "/outings/{post(gus, "Lions")}"
    other = new_guide("hal").open_tab(address)
    expect not other.is_visible("Cancel the outing") and not other.is_visible("Confirm the outing")
    tab = if each(true, false) {
      gus.open_tab(address)
    } else {
      signed_in("admin").open_tab(address)
    }

    tab.click("Cancel the outing")
    tab.type("What should people be told?", " ")
    tab.click("Cancel it")
    expect tab.is_visible("Say why, in up to 300 characters.")
    tab.type("What should people be told?", "The bridge is out.")
    tab.click("Cancel it")
    expect tab.is_visible("This outing was canceled") and not tab.is_visible("Cancel it")
    expect not tab.is_visible("Edit") and not tab.is_visible("Cancel the outing")
    expect becomes_true(15s, () => other.is_visible("Canceled: The bridge is out."))
  })
}

test "a guide's lists flag a proposal, and they see who would join and leave, and confirm it" {
  play(() => {
    (gus, ann, bo) = (new_guide("gus"), joined("ann"), joined("bo"))
    id = booked(gus, [ann, bo], 12_000)
    ask_to_leave(bo, id)
    expect gus.open_tab("/outings/{id}").is_disabled("Confirm the change")
    expect gus.open_tab("/mine").texts(css(".badge")) == ["Confirmed"]
    for name in ["cy", "di"] { offer(joined(name), id, 8_000) }
    for list in ["/", "/mine"] {
      expect gus.open_tab(list).texts(css(".badge")) == ["Change to confirm"]
    }

    expect new_guide("hal").open_tab("/").texts(css(".badge")) == ["Confirmed"]

    tab = gus.open_tab("/outings/{id}")
    summary = "cy and di would join. bo would leave. Each would pay KSh 8,000."
    expect tab.texts(css(".proposal")) == [summary]
    expect tab.texts(css(".riders li")).map(row => row.contains("Has asked to leave"))
      == [false, true]
    tab.click("Confirm the change")
    expect tab.has_text(css("dialog"), summary)
    tab.click("Confirm")
    expect tab.is_visible("3 booked, at KSh 8,000 each") and tab.is_disabled("Confirm the change")
    expect tab.texts(css(".riders .name")) == ["ann", "cy", "di"]
    tab.click("cy has paid")
    expect tab.is_visible("KSh 8,000 paid, and KSh 16,000 to come.")
  })
}

// This needs layout, so it runs in Chromium.
test "a waiting proposal is above the riders, and in sight on a laptop" {
  set_time_limit(3m)
  play(() => {
    (gus, ann) = (new_guide("gus"), joined("ann"))
    id = booked(gus, [ann, joined("bo")], 12_000)
    for name in ["ann", "bo"] { tick(gus, id, name) }
    offer(joined("cy"), id, 8_000)
    approve(gus, id)
    tab = gus.open_tab("/outings/{id}")
    tab.resize(1_366, 650)
    expect tab.count(css(".riders .name")) == 3 and tab.count(css(".due")) == 2
    expect tab.bounding_box(css(".proposal")).y > tab.bounding_box(css(".refunds")).y

    offer(joined("di"), id, 6_000)
    expect becomes_true(15s, () => tab.has_text(css(".proposal"), "di would join."))
    button = tab.bounding_box("Confirm the change")
    expect button.y + button.height <= min(650.0, tab.bounding_boxes(css(".riders"))[0].y)

    // It came after the screen was loaded, so the first try is stopped.
    for expected in ["ann bo cy", "ann bo cy di"] {
      confirm_by(tab, "Confirm the change")
      expect rider_names(gus, id).join(" ") == expected
    }
  })
}
