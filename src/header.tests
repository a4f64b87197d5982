// The bar at the top of each screen. These tests need layout, so they run in Chromium.
import calls { Edit }
import test_tabs { css }
import server/scenarios
import ./account { signed_in }
import ./main { play }

with scenarios, test_tabs

test "a name of 100 characters leaves the app's title on one line" {
  play(() => {
    admin = signed_in("admin")
    tab = admin.open_tab("/")
    tab.resize(1_280, 800)
    usual = tab.bounding_box(css(".brand"))
    _ = admin.send(Server.account.rename(Edit.of("Admin", "Wanjiru Ma".repeat(10))))
    tab.reload()
    expect tab.bounding_box(css(".brand")) == usual
  })
}

// An admin has the most links. 769 pixels is the narrowest window that shows the name.
test "no name moves the title or the links, or leaves the bar, at any width" {
  set_time_limit(3m)
  name = each("W".repeat(100), "i ".repeat(50), "漢".repeat(100), "Naserian ole Sankale")
  play(() => {
    admin = signed_in("admin")
    (tab, widths) = (admin.open_tab("/"), [320, 641, 769, 800, 1_280, 1_920])
    usual = widths.map(width => {
      tab.resize(width, 800)
      tab.bounding_boxes(css(".shell > header, .brand, nav a"))
    })

    _ = admin.send(Server.account.rename(Edit.of("Admin", name)))
    tab.reload()
    for i, width in widths {
      tab.resize(width, 800)
      expect tab.bounding_boxes(css(".shell > header, .brand, nav a")) == usual[i]
      (bar, menu) = (tab.bounding_box(css(".shell > header")), tab.bounding_box("Account menu"))
      expect menu.y >= bar.y and menu.y + menu.height <= bar.y + bar.height
      expect menu.x + menu.width <= bar.x + bar.width
        and not tab.overflows_horizontally(css("html"))
    }
  })
}
