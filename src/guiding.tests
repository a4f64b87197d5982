import test_tabs { css }
import server/scenarios { anonymous, wait }
import ./account { joined }
import ./helpers { new_guide, plan_for, post }
import ./main { play }

with scenarios

test "only a guide can post an outing" {
  play(() => {
    posting = Server.guiding.post(plan_for("Lions"))
    expect anonymous().send(posting) fails e and e.kind is :signed_out
    expect joined("ann").send(posting) fails e and e.message == "Only a guide can post an outing."
    _ = new_guide("gus").send(posting)
  })
}

test "an outing can't be posted for this morning" {
  play(() => {
    expect post(new_guide("gus"), "Lions", day: 1) fails e and e.message.contains("still to come")
  })
}

test "the board lists the outings that haven't left, soonest first" with test_tabs {
  play(() => {
    gus = new_guide("gus")
    _ = (post(gus, "Lions", day: 9), post(gus, "Owls", day: 2), post(gus, "Rhinos", day: 4))
    wait(24h)
    expect joined("ann").open_tab("/").texts(css("li h2")) == ["Rhinos", "Lions"]
  })
}
