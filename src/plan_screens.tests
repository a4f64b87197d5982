// Posting and editing an outing, through the page.
import test_tabs { BrowserTab, css }
import server/scenarios { becomes_true, checkpoint, kill, start, wait }
import ../share/plan { Description }
import ./account { joined }
import ./helpers { confirm, new_guide, offer, post, shown }
import ./main { play }
import ./board { Listing }

with scenarios, test_tabs

fn describe(tab: BrowserTab) {
  tab.type("Title", "Flamingos")
  tab.click("Birds")
  tab.type("Meeting point", "Loboi Gate")
  tab.type("Notes", "Bring a long lens.")
}

fn fill_in(tab: BrowserTab, day: Str) {
  describe(tab)
  tab.type("Day", day)
  tab.type("Leaves at (EAT)", "05:30")
  tab.type("Whole cost (KSh)", "18,500")
  tab.type("Window places", "3")
}

test "a guide posts an outing once, even if the reply is lost, and a photographer sees it all" {
  play(() => {
    tab = new_guide("gus").open_tab("/")
    tab.click("Post an outing")
    fill_in(tab, "2027-03-09")
    expect tab.is_visible("With a full vehicle, each would pay KSh 6,167.")
    tab.set_network(:lost_reply(1))
    tab.click("Post it")
    wait(45s)
    expect tab.is_visible("No group yet")

    reader = joined("ann").open_tab("/")
    expect reader.texts(css("li h3")) == ["Flamingos"]
    reader.click("Flamingos")
    expect reader.texts(css(".facts li"))
      == ["Tuesday, March 9, 2027", "Leaves at 5:30 AM EAT", "Loboi Gate", "With gus"]
    expect reader.is_visible("Bring a long lens.")
    expect reader.attribute(css(".banner"), "src") == "/scenes/birds.svg"
  })
}

test "a mistake in a new outing is explained, and what was typed stays" {
  play(() => {
    tab = new_guide("gus").open_tab("/post")
    fill_in(tab, "2027-02-28")
    tab.click("Post it")
    expect tab.texts(css(".field-error")) == ["Choose a day and a time that are still to come."]
    tab.type("Day", "2027-03-09")
    tab.type("Window places", "0")
    tab.click("Post it")
    expect tab.is_visible("Enter from 1 to 30 places.") and tab.value("Title") == "Flamingos"
  })
}

test "posting an outing again copies all but its day" {
  play(() => {
    gus = new_guide("gus")
    tab = gus.open_tab("/outings/{post(gus, "Lions", cost: 900, places: 7)}")
    tab.click("Post it again")
    expect tab.value("Day") == ""
    tab.type("Day", "2027-03-20")
    tab.click("Post it")
    [first, second] = gus.send(Server.board.upcoming()) else never
    expect second.description == first.description and second.terms.day.day == 20
    expect (second.terms.cost, second.terms.places) == (900, 7)
  })
}

test "a guide mends the cost, until an offer arrives and fixes it" {
  play(() => {
    gus = new_guide("gus")
    id = post(gus, "Lions", cost: 900)
    tab = gus.open_tab("/outings/{id}")
    tab.click("Edit")
    tab.type("Whole cost (KSh)", "9000")
    tab.type("Day", "2027-02-28")
    tab.click("Save")
    expect tab.texts(css(".field-error")) == ["Choose a day and a time that are still to come."]
    tab.type("Day", "2027-03-06")
    tab.click("Save")
    expect shown(gus, id).terms.cost == 9_000

    tab.click("Edit")
    tab.type("Whole cost (KSh)", "90000")
    tab.type("Title", "Leopards")
    offer(joined("ann"), id, 3_000)
    expect becomes_true(15s, () => tab.count(css(".fixed")) == 1)
    expect tab.has_text(css(".fixed"), "Sat, Mar 6, 2027 · 6:00 AM · KSh 9,000 · 4 places.")
    tab.click("Save")
    expect tab.texts(css("h1")) == ["Leopards"] and shown(gus, id).terms.cost == 9_000
  })
}

test "a confirmed outing's new notes are shown to its guide and riders, and nobody is mailed" {
  play(() => {
    (gus, ann, bo) = (new_guide("gus"), joined("ann"), joined("bo"))
    id = post(gus, "Lions", places: 2)
    for rider in [copy ann, copy bo] { offer(rider, id, 12_000) }
    confirm(gus, id)
    wait(1m)
    (since, tab) = (checkpoint(), gus.open_tab("/outings/{id}/edit"))
    tab.type("Notes", "Bring your park ticket.")
    tab.click("Save")
    expect tab.texts(css(".notes")) == ["Bring your park ticket."]
    if each(true, false) {
      kill()
      start([])
    }

    wait(1m)
    for person in [gus, ann, bo] {
      expect person.open_tab("/outings/{id}").texts(css(".notes")) == ["Bring your park ticket."]
    }

    expect since.outgoing_calls("").is_empty()
  })
}

// The claims on `update` begin at the call, so this covers the form that makes it.
test "every field of the edit form is saved as typed" {
  play(() => {
    (gus, is_confirmed) = (new_guide("gus"), each(true, false))
    id = post(gus, "Lions")
    if is_confirmed {
      offer(joined("ann"), id, 24_000)
      confirm(gus, id)
    }

    tab = gus.open_tab("/outings/{id}/edit")
    if is_confirmed { describe(tab) } else { fill_in(tab, "2027-03-09") }
    tab.click("Save")
    Listing { description, terms, .. } = shown(gus, id)
    expect description == Description {
      title: "Flamingos",
      subject: :birds,
      meeting_point: "Loboi Gate",
      notes: "Bring a long lens.",
    }

    expect (terms.day.day, terms.leaves_at.hour, terms.leaves_at.minute, terms.cost, terms.places)
      == if is_confirmed { (6, 6, 0, 24_000, 4) } else { (9, 5, 30, 18_500, 3) }
  })
}

test "a photographer isn't offered the forms" {
  play(() => {
    (id, tab) = (post(new_guide("gus"), "Lions"), joined("ann").open_tab("/"))
    expect not tab.is_visible("Post an outing")
    tab.visit(each("/post", "/outings/{id}/edit", "/outings/{id}/again"))
    expect tab.count(css("form")) == 0 and tab.has_text(css(".alert"), "Only")
  })
}
