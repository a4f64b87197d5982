// The bar at the top of each screen. These tests need layout, so they run in Chromium.
import calls { Edit }
import test_tabs { css }
import server/scenarios
import ./account { signed_in }
import ./main { play }

with scenarios, test_tabs

test "a name of 100 characters leaves the app's title on one line" {
  play(() => {
    admin = signed_in("admin")
    tab = admin.open_tab("/")
    tab.resize(1_280, 800)
    usual = tab.bounding_box(css(".brand"))
    _ = admin.send(Server.account.rename(Edit.of("Admin", "Wanjiru Ma".repeat(10))))
    tab.reload()
    expect tab.bounding_box(css(".brand")) == usual
  })
}
