// The example in README.md. If this has to change, so does that.
import test_tabs { css, open_tab }
import server/scenarios { checkpoint, wait }
import ./account { join_by_form, signed_in }
import ./helpers { confirm_by, limit_field, subjects_to }
import ./main { play }

test "the example in README.md runs as it's shown" with scenarios, test_tabs {
  play(() => {
    guide = signed_in("admin").open_tab("/")
    guide.click("Post an outing")
    guide.type("Title", "Lions")
    guide.type("Meeting point", "Talek Gate")
    guide.type("Day", "2027-03-09")
    guide.type("Leaves at (EAT)", "06:00")
    guide.type("Whole cost (KSh)", "24000")
    guide.type("Window places", "4")
    guide.click("Post it")

    visitor = open_tab("/")
    for (name, limit, headline) in [
      ("ann", "12000", "Nobody would go yet"),
      ("bo", "12000", "You'd go, for KSh 12,000"),
      ("cy", "8000", "You'd go, for KSh 8,000"),
      ("di", "5000", "You wouldn't go at this price"),
    ] {
      join_by_form(visitor, name)
      visitor.click("Lions")
      visitor.type(limit_field, limit)
      visitor.click("Make my offer")
      expect visitor.is_visible(headline)
      visitor.click("Account menu")
      visitor.click("Sign out")
    }

    since = checkpoint()
    guide.reload()
    confirm_by(guide, "Confirm the outing")
    expect guide.is_visible("3 booked, at KSh 8,000 each")
    expect guide.texts(css(".riders .name")) == ["ann", "bo", "cy"]
    wait(1m)
    expect ["ann", "bo", "cy"].all(
      name => subjects_to(name, since) == ["You're booked, for KSh 8,000"]
    )
    expect subjects_to("di", since) == ["You're on standby"]
  })
}
