// A confirmed outing, as its riders and those on standby see it.
import test_tabs { css }
import server/scenarios { becomes_true }
import ./account { joined }
import ./board { Standing }
import ./helpers {
  approve, ask_to_leave, booked, limit_field, new_guide, offer, shown, tick, verdict,
}
import ./main { play }

with scenarios, test_tabs

test "a rider asks to leave, sees whether they'd be replaced, and then is" {
  play(() => {
    (gus, ann, bo) = (new_guide("gus"), joined("ann"), joined("bo"))
    id = booked(gus, [ann, bo], 12_000, places: 2)
    tick(gus, id, "bo")
    (tab, board) = (bo.open_tab("/outings/{id}"), ann.open_tab("/"))
    expect board.texts(css(".vacancies")) == ["No places to be had"]
    tab.click("Ask to leave")
    tab.click("Send my request")
    asked = "You've asked to leave. Until you're replaced, you stay booked and owe your share."
    expect tab.texts(css(".request")) == ["{asked} Nobody would replace you yet."]
    expect tab.is_visible("You're booked, for KSh 12,000")
    expect tab.texts(css(".figures dd")) == ["2 of 2", "KSh 12,000", "1", "2"]
    expect becomes_true(15s, () => board.texts(css(".vacancies")) == ["1 place to be had"])
    expect ann.open_tab("/outings/{id}").count(css(".request")) == 0
    tab.click("Take my request back")
    expect tab.is_visible("Ask to leave") and shown(ann, id).standby?.places == 0

    ask_to_leave(bo, id)
    offer(joined("cy"), id, 12_000)
    expect becomes_true(
      15s,
      () => tab.is_visible("{asked} You'd be replaced if gus confirmed now."),
    )
    approve(gus, id)
    expect becomes_true(
      15s,
      () => verdict(tab).starts_with("Your place has been taken | You owe nothing."),
    )
    expect tab.is_visible("You're due a refund of KSh 12,000 from gus.")
    expect tab.value(limit_field) == "" and tab.count(css(".window.mine")) == 0
    tab.visit("/mine")
    expect tab.texts(css(".badge")) == ["Your place was taken"]
    expect tab.texts(css(".refund")) == ["You're due a refund of KSh 12,000"]
  })
}

test "a latecomer stands by, and sees whether they'd go and at what share" {
  play(() => {
    (gus, bo, cy) = (new_guide("gus"), joined("bo"), joined("cy"))
    id = booked(gus, [joined("ann"), bo], 12_000)
    (tab, board) = (cy.open_tab("/outings/{id}"), cy.open_tab("/"))
    expect board.texts(css(".vacancies")) == ["2 places to be had"]
    expect verdict(tab)
      == "Want to go? | With a limit of KSh 8,000 or more, you'd go if gus confirms you."
    tab.type(limit_field, "9000")
    tab.click("Make my offer")
    expect verdict(tab).starts_with("You'd go, for KSh 8,000 | You're on standby")
    expect becomes_true(15s, () => board.texts(css(".badge")) == ["You'd go"])

    ask_to_leave(bo, id)
    expect becomes_true(15s, () => board.texts(css(".badge")) == ["You're on standby"])
    expect becomes_true(
      15s,
      () => verdict(tab)
        == "You wouldn't go at this price | You're on standby, but KSh 12,000 is over your limit. With a limit of KSh 12,000 or more, you'd go if gus confirms you.",
    )
    tab.click("Withdraw")
    tab.click("Withdraw my offer")
    expect tab.is_visible("Want to go?")
  })
}

// Ann and Bo are booked at 450 for three places. Di offered too little before Cy offered, or
// hasn't.
test "whoever takes the screen's advice on standby stands where it said that they would" {
  set_time_limit(2m)
  (leavers, cys_limit, has_offered) = (each(0..=2), each(1, 300, 450), each(true, false))
  play(() => {
    (gus, riders, di) = (new_guide("gus"), ["ann", "bo"].map(name => joined(name)), joined("di"))
    id = booked(gus, riders, 450, cost: 900, places: 3)
    for rider in riders[..leavers] { ask_to_leave(rider, id) }
    if has_offered { offer(di, id, 1) }
    offer(joined("cy"), id, cys_limit)

    advice = verdict(di.open_tab("/outings/{id}")).cut_text("With a limit of KSh ").1 else never
    (limit, words) = advice.cut_text(" or more, ")
    offer(di, id, limit.to_int() else never)
    promised: Standing = match (words else never) {
      "you'd go if gus confirms you." => :would_join
      "you'd be in line for a place." => :waiting
      else => panic("this test doesn't know that advice")
    }

    expect shown(di, id).standing == promised
  })
}
