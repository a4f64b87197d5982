// An outing's screen, as photographers use it.
import test_tabs { BrowserTab, css }
import server/scenarios { becomes_true, wait }
import ./account { joined, signed_in }
import ./board { Standing }
import ./helpers {
  cancel, confirm, limit_field, new_guide, offer, plan_for, post, shown, update, verdict,
}
import ./main { play }

with scenarios, test_tabs

fn figures(tab: BrowserTab) -> List<Text> { tab.texts(css(".figures dd")) }

// How many windows are drawn, how many are taken, and how many are the reader's.
fn windows(tab: BrowserTab) -> List<Int> {
  [tab.count(css(".window")), tab.count(css(".window.taken")), tab.count(css(".window.mine"))]
}

test "a photographer offers, and watches the group form and the price fall" {
  play(() => {
    id = post(new_guide("gus"), "Lions", cost: 10_000, places: 4)
    tab = joined("ann").open_tab("/")
    tab.click("Lions")
    expect verdict(tab)
      == "Want to go? | There's no group yet. With a full vehicle, the share would be KSh 2,500."
    tab.type(limit_field, "5,000")
    tab.click("Make my offer")
    expect verdict(tab).starts_with("Nobody would go yet")
    expect figures(tab) == ["0 of 4", "–", "1"] and windows(tab) == [4, 0, 0]

    offer(joined("bo"), id, 7_777)
    expect becomes_true(15s, () => tab.is_visible("You'd go, for KSh 5,000"))
    offer(joined("cy"), id, 3_334)
    offer(joined("di"), id, 2_499)
    expect becomes_true(15s, () => figures(tab) == ["3 of 4", "KSh 3,334", "4"])
    expect tab.is_visible("You'd go, for KSh 3,334") and windows(tab) == [4, 3, 1]
    expect tab.has_text(css("hgroup p"), "KSh 10,000 is split equally")
    expect tab.texts(css(".ladder s")) == ["KSh 10,000"]
    expect tab.texts(css(".ladder b")) == ["KSh 5,000", "KSh 3,334", "KSh 2,500"]
    expect tab.texts(css(".ladder [aria-current] small")) == ["If 3 go"]
  })
}

test "someone who is priced out is told what would get them in, and it does" {
  play(() => {
    (id, ann) = (post(new_guide("gus"), "Lions", cost: 10_000, places: 4), joined("ann"))
    for name in ["bo", "cy"] { offer(joined(name), id, 5_000) }
    offer(ann, id, 3_333)
    tab = ann.open_tab("/outings/{id}")
    expect verdict(tab)
      == "You wouldn't go at this price | KSh 5,000 is over your limit. With a limit of KSh 3,334 or more, you'd be in the group."
    expect windows(tab) == [4, 2, 0]
    tab.type(limit_field, "3334")
    tab.click("Change my limit")
    expect tab.is_visible("You'd go, for KSh 3,334")
  })
}

test "someone who offered too little before a full vehicle's riders is told that they'd wait" {
  play(() => {
    (id, ann) = (post(new_guide("gus"), "Lions", places: 2), joined("ann"))
    offer(ann, id, 11_999)
    for name in ["bo", "cy"] { offer(joined(name), id, 12_000) }
    tab = ann.open_tab("/outings/{id}")
    expect verdict(tab)
      .ends_with("With a limit of KSh 12,000 or more, you'd be in line for a place.")
    tab.type(limit_field, "12000")
    tab.click("Change my limit")
    expect tab.is_visible("You wouldn't go, as the vehicle is full")
  })
}

// Where the advice says that its reader would stand, if they offered the limit that it names.
fn promised(words: Str) -> Standing {
  match words {
    "you'd be in the group." => :going
    "you'd be in line for a place." => :waiting
    else => panic("this test doesn't know that advice")
  }
}

// Three others offer for two places. Ann has offered too little at `turn`, or at 4 not at all.
test "whoever takes the screen's advice stands where it said that they would" {
  set_time_limit(2m)
  limits = each([900, 1, 1], [1, 900, 1], [450, 450, 1], [1, 450, 450], [450, 450, 450])
  turn = each(0..=4)
  play(() => {
    (gus, ann) = (new_guide("gus"), joined("ann"))
    (id, others) = (post(gus, "Lions", cost: 900, places: 2), ["bo", "cy", "di"])
    for i in 0..=3 {
      if i == turn { offer(ann, id, 1) }
      if i < 3 { offer(joined(others[i]), id, limits[i]) }
    }

    advice = verdict(ann.open_tab("/outings/{id}")).cut_text("With a limit of KSh ").1 else never
    (limit, words) = advice.cut_text(" or more, ")
    offer(ann, id, limit.to_int() else never)
    expect shown(ann, id).standing == promised(words else never)
  })
}

test "someone in line for a full vehicle goes when an earlier offer is withdrawn" {
  play(() => {
    (id, ann) = (post(new_guide("gus"), "Lions", cost: 900, places: 1), joined("ann"))
    offer(ann, id, 900)
    (first, second) = (ann.open_tab("/outings/{id}"), joined("bo").open_tab("/outings/{id}"))
    expect verdict(second)
      .ends_with("With a limit of KSh 900 or more, you'd be in line for a place.")
    second.type(limit_field, "2000")
    second.click("Make my offer")
    expect second.is_visible("You wouldn't go, as the vehicle is full")

    first.click("Withdraw")
    first.click("Keep it")
    expect shown(ann, id).standing is :going
    first.click("Withdraw")
    first.click("Withdraw my offer")
    expect first.is_visible("Want to go?") and first.value(limit_field) == ""
    expect becomes_true(15s, () => second.is_visible("You'd go, for KSh 900"))
  })
}

test "a limit is explained as it's typed, and one that isn't whole shillings is refused" {
  play(() => {
    (id, ann) = (post(new_guide("gus"), "Lions", cost: 10_000, places: 3), joined("ann"))
    tab = ann.open_tab("/outings/{id}")
    for (typed, hint) in [
      ("10000", "That's enough even if you go alone."),
      ("9999", "That's enough if 2 or more go."),
      ("3334", "That's enough only if all 3 go."),
      (
        "3333",
        "That's too little, as the lowest share is KSh 3,334. It holds no place in line, so if you raise it later, you'll join the end.",
      ),
    ] {
      tab.type(limit_field, typed)
      expect tab.texts(css(".reach")) == [hint]
    }

    for typed in ["", "0", "-5", "12.50", "lots", "100000001"] {
      tab.type(limit_field, typed)
      tab.click("Make my offer")
      expect tab.count(css(".field-error")) == 1 and shown(ann, id).offer_count == 0
    }
  })
}

test "someone is warned of the other outings that they might go on that day, or across midnight" {
  play(() => {
    (gus, ann) = (new_guide("gus"), joined("ann"))
    ids = [
      ("This", 6, "23:00"), ("Open", 6, "06:00"), ("Booked", 6, "12:00"), ("Missed", 6, "16:00"),
      ("Canceled", 6, "06:00"), ("That night", 7, "01:59"), ("Next day", 7, "02:00"),
    ].map(((title, day, at)) => post(gus, title, cost: 900, day: day, at: at))

    for id in ids { offer(ann, id, 900) }
    offer(ann, ids[3], 1)
    offer(joined("bo"), ids[3], 900)
    for id in ids[2..4] { confirm(gus, id) }
    cancel(gus, ids[4])
    expect ann.open_tab("/outings/{ids[0]}").texts(css(".alert")) == [
      "You've also offered on “Open”, “Booked”, “Missed”, and “That night” that day or night. Outings clash if they leave less than 3 hours apart, and being booked on one withdraws your offers on those that clash with it.",
    ]
  })
}

test "bookings that clash are named in place of the form, to their rider alone, until canceled" {
  play(() => {
    (gus, hal, ann) = (new_guide("gus"), new_guide("hal"), joined("ann"))
    (owls, lions) = (post(gus, "Owls", at: "04:00"), post(gus, "Lions", at: "08:00"))
    id = post(hal, "Cheetahs")
    for each_id in [owls, lions, id] { offer(ann, each_id, 24_000) }
    tab = ann.open_tab("/outings/{id}")
    for booked in [owls, lions] { confirm(gus, booked) }
    expect becomes_true(
      15s,
      () => tab.texts(css(".alert")) == [
        "You're booked on Owls (Sat, Mar 6, 2027 · 4:00 AM), which leaves less than 3 hours before or after this outing.",
        "You're booked on Lions (Sat, Mar 6, 2027 · 8:00 AM), which leaves less than 3 hours before or after this outing.",
      ],
    )
    expect verdict(tab)
      == "This clashes with your booking | You can't offer while you have a booking that clashes."
    expect not tab.is_visible(limit_field) and not tab.is_visible("Withdraw")
    expect tab.attribute("Owls", "href") == "/outings/{owls}"
    for other in [hal, joined("bo"), signed_in("admin")] {
      expect not other.post_call(Server.board.outing(id)).contains("Owls")
    }

    for booked in [owls, lions] { cancel(gus, booked) }
    expect becomes_true(15s, () => tab.is_visible("Make my offer"))
    expect tab.value(limit_field) == ""
  })
}

test "an offer is saved once, whatever the network does" {
  play(() => {
    (id, ann) = (post(new_guide("gus"), "Lions", cost: 900), joined("ann"))
    tab = ann.open_tab("/outings/{id}")
    tab.type(limit_field, "900")
    tab.set_network(each(:lost_request(1), :lost_reply(1), :repeat(5s)))
    tab.click("Make my offer")
    wait(45s)
    expect figures(tab) == ["1 of 4", "KSh 900", "1"] and tab.count(css(".form-error")) == 0
  })
}

test "an offer is stopped once if the guide has just moved the day" {
  play(() => {
    (gus, ann) = (new_guide("gus"), joined("ann"))
    id = post(gus, "Lions")
    tab = ann.open_tab("/outings/{id}")
    tab.type(limit_field, "6000")
    update(gus, id, plan_for("Lions", day: 7))
    expect becomes_true(15s, () => tab.is_visible("Sunday, March 7, 2027"))
    tab.click("Make my offer")
    expect tab.has_text(css("body"), "has changed") and shown(ann, id).my_limit is none
    tab.click("Make my offer")
    expect shown(ann, id).my_limit == 6_000
  })
}

test "a change that's overtaken by the confirmation is refused, and says why" {
  play(() => {
    (gus, ann) = (new_guide("gus"), joined("ann"))
    id = post(gus, "Lions", cost: 900)
    offer(ann, id, 900)
    tab = ann.open_tab("/outings/{id}")
    tab.type(limit_field, "500")
    tab.set_network(:late_request(2s))
    tab.click("Change my limit")
    confirm(gus, id)
    expect becomes_true(15s, () => tab.is_visible("This outing has already been confirmed."))
    expect becomes_true(15s, () => tab.is_visible("You're booked, for KSh 900"))
  })
}

test "once it's confirmed, each person is told where they stand, and then how it ended" {
  play(() => {
    gus = new_guide("gus")
    id = post(gus, "Lions", cost: 1_001, places: 2)
    people = ["ann", "bo", "cy", "di", "ed"].map(name => joined(name))
    for i, limit in [501, 500, 900, 900] { offer(people[i], id, limit) }
    confirm(gus, id)
    tabs = people.map(person => person.open_tab("/outings/{id}"))
    expect tabs.map(tab => verdict(tab)) == [
      "You're booked, for KSh 501 | That price can fall, but never rise. Pay it to gus.",
      "You wouldn't go at this price | You're on standby, but KSh 501 is over your limit. The vehicle is full. With a limit of KSh 501 or more, you'd be in line for a place.",
      "You're booked, for KSh 501 | That price can fall, but never rise. Pay it to gus.",
      "You wouldn't go, as the vehicle is full | You're on standby. You can afford the share of KSh 501, and you're in line for a place.",
      "Want to go? | The vehicle is full. With a limit of KSh 501 or more, you'd be in line for a place.",
    ]
    expect tabs[0].is_visible("In the vehicle: ann and cy") and not tabs[3].screen().contains("ann")
    expect tabs.map(tab => tab.is_visible(limit_field)) == [false, true, false, true, true]

    for tab in tabs { tab.close() }
    wait(5 * 24h)
    later = people.map(person => person.open_tab("/outings/{id}"))
    expect later.map(tab => verdict(tab)) == [
      "You're booked, for KSh 501 | That price is final. Pay it to gus.",
      "You aren't going | Standby closed before you had a place. You owe nothing.",
      "You're booked, for KSh 501 | That price is final. Pay it to gus.",
      "You aren't going | Standby closed before you had a place. You owe nothing.",
      "Offers have closed | gus has confirmed the group.",
    ]
    expect later.all(tab => not tab.is_visible(limit_field) and not tab.is_visible("Ask to leave"))
  })
}

test "an outing that's canceled, has lapsed or doesn't exist says so" {
  play(() => {
    (gus, ann) = (new_guide("gus"), joined("ann"))
    (lions, owls) = (post(gus, "Lions"), post(gus, "Owls", day: 2))
    for id in [lions, owls] { offer(ann, id, 24_000) }
    cancel(gus, lions)
    wait(24h)
    tab = ann.open_tab("/outings/{lions}")
    expect tab.is_visible("Canceled: The river is up.") and figures(tab).is_empty()
    tab.visit("/outings/{owls}")
    expect verdict(tab) == "This outing didn't go | It wasn't confirmed in time."
    expect shown(ann, owls).group_size == 0
    tab.visit("/outings/nothing")
    expect tab.is_visible("There's no such outing.")
  })
}
