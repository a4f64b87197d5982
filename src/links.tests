// Where the page's links lead.
import test_tabs { css }
import server/scenarios
import ./account { joined, signed_in }
import ./helpers { new_guide, post }
import ./main { play }

with scenarios, test_tabs

test "the header's Outings link opens the board, and Back returns" {
  play(() => {
    (ann, gus, admin) = (joined("ann"), new_guide("gus"), signed_in("admin"))
    everyones: List<Text> = ["/mine", "/account", "/outings/{post(gus, "Lions")}"]
    for (person, addresses) in [
      (ann, everyones),
      (gus, everyones),
      (admin, everyones + ["/people"]),
    ] {
      for address in addresses {
        tab = person.open_tab(address)
        heading = tab.texts(css("h1"))
        expect tab.attribute("Outings", "aria-current") is none
        tab.click("Outings")
        expect tab.address() == "/" and tab.texts(css("h1")) == ["Upcoming outings"]
        expect tab.texts(css("nav [aria-current=page]")) == ["Outings"]
        tab.back()
        expect tab.address() == address and tab.texts(css("h1")) == heading
        tab.close()
      }
    }
  })
}
