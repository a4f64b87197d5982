// Posting and editing an outing, through the page.
import test_tabs { BrowserTab, css }
import server/scenarios { becomes_true, checkpoint, kill, start, wait }
import ../share/plan { Description }
import ./account { joined }
import ./helpers {
  booked, confirm, full_outing, limit_field, new_guide, offer, post, shown, time_of, wait_until,
}
import ./main { play }
import ./board { Listing }

with scenarios, test_tabs

fn describe(tab: BrowserTab) {
  tab.type("Title", "Flamingos")
  tab.click("Birds")
  tab.type("Meeting point", "Loboi Gate")
  tab.type("Notes", "Bring a long lens.")
}

fn fill_in(tab: BrowserTab, day: Str) {
  describe(tab)
  tab.type("Day", day)
  tab.type("Leaves at (EAT)", "05:30")
  tab.type("Whole cost (KSh)", "18,500")
  tab.type("Window places", "3")
}

test "a guide posts an outing once, even if the reply is lost, and a photographer sees it all" {
  play(() => {
    tab = new_guide("gus").open_tab("/")
    tab.click("Post an outing")
    fill_in(tab, "2027-03-09")
    expect tab.is_visible("With a full vehicle, each would pay KSh 6,167.")
    tab.set_network(:lost_reply(1))
    tab.click("Post it")
    wait(45s)
    expect tab.is_visible("No group yet")

    reader = joined("ann").open_tab("/")
    expect reader.texts(css("li h3")) == ["Flamingos"]
    reader.click("Flamingos")
    expect reader.texts(css(".facts li"))
      == ["Tuesday, March 9, 2027", "Leaves at 5:30 AM EAT", "Loboi Gate", "With gus"]
    expect reader.is_visible("Bring a long lens.")
    expect reader.attribute(css(".banner"), "src") == "/scenes/birds.svg"
  })
}

test "a mistake in a new outing is explained, and what was typed stays" {
  play(() => {
    tab = new_guide("gus").open_tab("/post")
    fill_in(tab, "2027-02-28")
    tab.click("Post it")
    expect tab.texts(css(".field-error")) == ["Choose a day and a time that are still to come."]
    tab.type("Day", "2027-03-09")
    tab.type("Window places", "0")
    tab.click("Post it")
    expect tab.is_visible("Enter from 1 to 30 places.") and tab.value("Title") == "Flamingos"
  })
}

test "posting an outing again copies all but its day" {
  play(() => {
    gus = new_guide("gus")
    tab = gus.open_tab("/outings/{post(gus, "Lions", cost: 900, places: 7)}")
    tab.click("Post it again")
    expect tab.value("Day") == ""
    tab.type("Day", "2027-03-20")
    tab.click("Post it")
    [first, second] = gus.send(Server.board.upcoming()) else never
    expect second.description == first.description and second.terms.day.day == 20
    expect (second.terms.cost, second.terms.places) == (900, 7)
  })
}

test "a guide mends the cost, until an offer arrives and fixes it" {
  play(() => {
    gus = new_guide("gus")
    id = post(gus, "Lions", cost: 900)
    tab = gus.open_tab("/outings/{id}")
    tab.click("Edit")
    tab.type("Whole cost (KSh)", "9000")
    tab.type("Day", "2027-02-28")
    tab.click("Save")
    expect tab.texts(css(".field-error")) == ["Choose a day and a time that are still to come."]
    tab.type("Day", "2027-03-06")
    tab.click("Save")
    expect shown(gus, id).terms.cost == 9_000

    tab.click("Edit")
    tab.type("Whole cost (KSh)", "90000")
    tab.type("Day", "2027-03-07")
    tab.type("Window places", "5")
    tab.type("Leaves at (EAT)", "07:30")
    tab.type("Title", "Leopards")
    offer(joined("ann"), id, 3_000)
    expect becomes_true(15s, () => tab.count(css(".fixed")) == 1)
    expect tab.texts(css(".fixed")) == [
      "Someone has offered, so the day, cost and places are fixed: Sat, Mar 6, 2027 · KSh 9,000 · 4 places.",
    ]
    tab.click("Save")
    expect tab.texts(css("h1")) == ["Leopards"] and shown(gus, id).terms.cost == 9_000
    expect time_of(gus, id) == "07:30"
  })
}

test "a guide moves an outing on its form, and an offer from a screen with the old time fails" {
  play(() => {
    gus = new_guide("gus")
    id = post(gus, "Lions")
    offer(joined("ann"), id, 24_000)
    if each(false, true) { confirm(gus, id) }
    (tab, reader) = (gus.open_tab("/outings/{id}/edit"), joined("di").open_tab("/outings/{id}"))
    reader.type(limit_field, "12000")
    expect tab.value("Leaves at (EAT)") == "06:00" and not tab.is_visible("Day")
    expect tab.is_visible(
      "If you change the time, everyone who is booked or still offering will be mailed."
    )
    tab.type("Leaves at (EAT)", "07:30")
    tab.click("Save")
    expect tab.is_visible("Leaves at 7:30 AM EAT")

    expect becomes_true(15s, () => reader.is_visible("Leaves at 7:30 AM EAT"))
    for offer_count in [1, 2] {
      reader.click("Make my offer")
      expect shown(gus, id).offer_count == offer_count
    }

    for list in ["/", "/mine"] {
      reader.visit(list)
      expect reader.has_text(css("main"), "Sat, Mar 6, 2027 · 7:30 AM")
    }
  })
}

test "a time that has passed, or that would clash, is refused at its field" {
  play(() => {
    (gus, ann) = (new_guide("gus"), joined("ann"))
    (id, noon) = (post(gus, "Lions"), post(gus, "Cheetahs", at: "12:00"))
    for each_id in [id, noon] { offer(ann, each_id, 24_000) }
    confirm(gus, noon)
    wait_until("05:00")
    tab = gus.open_tab("/outings/{id}/edit")
    for (at, refusal) in [
      ("04:30", "Choose a time that's"),
      ("10:00", "That's less than 3 hours"),
    ] {
      tab.type("Leaves at (EAT)", at)
      tab.click("Save")
      expect tab.has_text(css(".field-error"), refusal) and tab.is_focused("Leaves at (EAT)")
    }

    expect time_of(gus, id) == "06:00"
  })
}

test "if an outing leaves while its guide is typing a time, the rest can still be saved" {
  play(() => {
    gus = new_guide("gus")
    id = booked(gus, [joined("ann")], 24_000)
    wait_until("05:59")
    tab = gus.open_tab("/outings/{id}/edit")
    tab.type("Leaves at (EAT)", "08:00")
    tab.type("Notes", "We're on the road.")
    wait_until("06:00")
    tab.click("Save")
    expect tab.is_visible("This outing's time has passed.")
    expect tab.is_visible("It was due to leave at 6:00 AM, so the time can't change.")
    expect not tab.is_visible("Leaves at (EAT)")
    tab.click("Save")
    expect tab.texts(css(".notes")) == ["We're on the road."] and time_of(gus, id) == "06:00"
  })
}

test "a confirmed outing's new notes are shown to its guide and riders, and nobody is mailed" {
  play(() => {
    (gus, ann, bo) = (new_guide("gus"), joined("ann"), joined("bo"))
    id = post(gus, "Lions", places: 2)
    for rider in [copy ann, copy bo] { offer(rider, id, 12_000) }
    confirm(gus, id)
    wait(1m)
    (since, tab) = (checkpoint(), gus.open_tab("/outings/{id}/edit"))
    tab.type("Notes", "Bring your park ticket.")
    tab.click("Save")
    expect tab.texts(css(".notes")) == ["Bring your park ticket."]
    if each(true, false) {
      kill()
      start([])
    }

    wait(1m)
    for person in [gus, ann, bo] {
      expect person.open_tab("/outings/{id}").texts(css(".notes")) == ["Bring your park ticket."]
    }

    expect since.outgoing_calls("").is_empty()
  })
}

test "the edit form says that riders will be mailed, once there are any" {
  play(() => {
    (gus, id) = full_outing()
    notice = "If you change the meeting point, your riders will be mailed."
    expect not gus.open_tab("/outings/{id}/edit").is_visible(notice)
    confirm(gus, id)
    expect gus.open_tab("/outings/{id}/edit").is_visible(notice)
  })
}

// The claims on `update` begin at the call, so this covers the form that makes it.
test "every field of the edit form is saved as typed" {
  play(() => {
    (gus, is_confirmed) = (new_guide("gus"), each(true, false))
    id = post(gus, "Lions")
    if is_confirmed {
      offer(joined("ann"), id, 24_000)
      confirm(gus, id)
    }

    tab = gus.open_tab("/outings/{id}/edit")
    if is_confirmed { describe(tab) } else { fill_in(tab, "2027-03-09") }
    tab.click("Save")
    Listing { description, terms, .. } = shown(gus, id)
    expect description == Description {
      title: "Flamingos",
      subject: :birds,
      meeting_point: "Loboi Gate",
      notes: "Bring a long lens.",
    }

    expect (terms.day.day, terms.leaves_at.hour, terms.leaves_at.minute, terms.cost, terms.places)
      == if is_confirmed { (6, 6, 0, 24_000, 4) } else { (9, 5, 30, 18_500, 3) }
  })
}

test "a photographer isn't offered the forms" {
  play(() => {
    (id, tab) = (post(new_guide("gus"), "Lions"), joined("ann").open_tab("/"))
    expect not tab.is_visible("Post an outing")
    tab.visit(each("/post", "/outings/{id}/edit", "/outings/{id}/again"))
    expect tab.count(css("form")) == 0 and tab.has_text(css(".alert"), "Only")
  })
}
