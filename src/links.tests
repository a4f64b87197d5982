// Where the page's links lead.
import test_tabs { css }
import server/scenarios { TestClient, anonymous }
import ./account { joined, signed_in }
import ./helpers { booked, new_guide, post }
import ./main { play }

with scenarios, test_tabs

test "the header's Outings link opens the board, and Back returns" {
  play(() => {
    (ann, gus, admin) = (joined("ann"), new_guide("gus"), signed_in("admin"))
    everyones: List<Text> = ["/mine", "/account", "/outings/{post(gus, "Lions")}"]
    for (person, addresses) in [
      (ann, everyones),
      (gus, everyones),
      (admin, everyones + ["/people"]),
    ] {
      for address in addresses {
        tab = person.open_tab(address)
        heading = tab.texts(css("h1"))
        expect tab.attribute("Outings", "aria-current") is none
        tab.click("Outings")
        expect tab.address() == "/" and tab.texts(css("h1")) == ["Upcoming outings"]
        expect tab.texts(css("nav [aria-current=page]")) == ["Outings"]
        tab.back()
        expect tab.address() == address and tab.texts(css("h1")) == heading
        tab.close()
      }
    }
  })
}

// The heading of the screen that a link names. Most links have just those words.
fn heading_for(link: Str) -> Text {
  match link {
    "If Enough of Us Go" | "Outings" | "Go to the outings" | "See what's on the board" =>
      "Upcoming outings"
    "Edit" => "Edit the outing"
    "Post it again" => "Post an outing"
    "Get a new link" => "Forgot your password?"
    "Back" => "If Enough of Us Go"
    else => link
  }
}

// Clicks every link on every screen that can be reached from these, and returns their words.
fn follow_links(person: TestClient, starts: [Text]) -> List<Text> {
  tab = person.open_tab("/")
  var addresses: List<Text> = copy starts, followed = Set<Text>(), done = 0
  while done < addresses.size {
    tab.visit(addresses[done])
    if tab.is_visible("Account menu") { tab.click("Account menu") }
    for link in tab.texts(css("a")) {
      tab.visit(addresses[done])
      target = css("a", text: link)
      if not tab.is_visible(target) { tab.click("Account menu") }
      tab.click(target)
      expect (link, tab.texts(css("h1"))) == (link, [heading_for(link)])
      followed.add(link)
      if not addresses.has(tab.address()) { addresses.push(tab.address()) }
    }

    done += 1
  }

  followed.keys().sorted()
}

test "every link opens the screen that it names" {
  set_time_limit(3m)
  who = each("ann", "gus", "admin")
  play(() => {
    gus = new_guide("gus")
    _ = booked(gus, [joined("ann")], 24_000)
    _ = post(gus, "Owls", at: "07:00")  // Ann is sent from this one to the booking that clashes.
    extra: List<Text> = match who {
      "gus" => ["Edit", "Post an outing", "Post it again"]
      "admin" => ["People", "Post an outing", "See what's on the board"]
      else => []
    }

    everyones: List<Text> = [
      "If Enough of Us Go", "Outings", "Your outings", "Your account", "Go to the outings", "Lions",
      "Owls",
    ]
    expect follow_links(signed_in(who), ["/nowhere"]) == (everyones + extra).sorted()
  })
}

test "so does every link that a visitor is shown" {
  play(() => {
    expect follow_links(anonymous(), ["/reset"])
      == ["Back", "Forgot your password?", "Get a new link"]
  })
}
