// The two lists, through the page.
import test_tabs { css, open_blank_tab }
import server/scenarios { wait }
import ./account { join_by_form, joined }
import ./helpers { cancel, confirm, new_guide, offer, post }
import ./main { play }

with scenarios, test_tabs

test "the board lists the outings that haven't left, soonest first" {
  play(() => {
    (gus, ann) = (new_guide("gus"), joined("ann"))
    expect ann.open_tab("/").has_text(css(".empty"), "No outings are coming up.")
    _ = (post(gus, "Lions", day: 9), post(gus, "Owls", day: 2), post(gus, "Rhinos", day: 4))
    wait(24h)
    tab = ann.open_tab("/")
    expect tab.texts(css("li h3")) == ["Rhinos", "Lions"]
    expect tab.texts(css(".when")) == ["Thu, Mar 4, 2027 · 6:00 AM", "Tue, Mar 9, 2027 · 6:00 AM"]
  })
}

test "a day and a time are East Africa's, wherever the reader is" {
  play(() => {
    _ = post(new_guide("gus"), "Lions", day: 6)
    tab = open_blank_tab()
    tab.set_time_zone("America/Los_Angeles")
    tab.visit("/")
    join_by_form(tab, "ann")
    expect tab.texts(css(".when")) == ["Sat, Mar 6, 2027 · 6:00 AM"]
  })
}

test "each card shows its group, its price and where the reader stands" {
  play(() => {
    (gus, ann, bo) = (new_guide("gus"), joined("ann"), joined("bo"))
    _ = post(gus, "Untouched", cost: 10_000, places: 3, day: 2)

    // Each has a day, places, Bo's limit and then Ann's. The cost is 9,001.
    for (day, places, bos, anns) in [
      (3, 4, 1, 1), (4, 4, 4_501, 4_501), (5, 4, 9_001, 4_500), (6, 1, 9_001, 9_001),
    ] {
      id = post(gus, "Day {day}", cost: 9_001, places: places, day: day)
      offer(bo, id, bos)
      offer(ann, id, anns)
    }

    tab = ann.open_tab("/")
    expect tab.texts(css(".price"))
      == ["From KSh 3,334", "From KSh 2,251", "KSh 4,501 each", "KSh 9,001 each", "KSh 9,001 each"]
    expect tab.texts(css(".headcount"))
      == ["No group yet", "No group yet", "2 of 4 would go", "1 of 4 would go", "1 of 1 would go"]
    expect tab.texts(css(".badge"))
      == ["Taking offers", "You've offered", "You'd go", "Over your limit", "You're in line"]
    expect (tab.count(css(".windows i")), tab.count(css(".windows .taken"))) == (16, 4)
  })
}

test "your outings are those that you guide or offered on, with the latest past one first" {
  play(() => {
    (gus, ann) = (new_guide("gus"), joined("ann"))
    [went, lapsed, canceled, booked, open] =
      [2, 3, 7, 8, 9].map(day => post(gus, "Day {day}", day: day)) else never
    for id in [open, went, lapsed, canceled, booked] { offer(ann, id, 24_000) }
    for id in [went, booked] { confirm(gus, id) }
    cancel(gus, canceled)
    _ = post(new_guide("hal"), "Another's")
    wait(3 * 24h)

    (hers, his) = (ann.open_tab("/mine"), gus.open_tab("/mine"))
    expect hers.texts(css("li h3")) == ["Day 8", "Day 9", "Day 7", "Day 3", "Day 2"]
    expect his.texts(css("li h3")) == hers.texts(css("li h3"))
    expect hers.texts(css(".past li h3")) == ["Day 7", "Day 3", "Day 2"]
    expect hers.texts(css(".past .price")) == ["KSh 24,000 each"]
    expect hers.texts(css(".badge"))
      == ["You're booked", "You'd go", "Canceled", "Didn't go", "You're booked"]
  })
}
