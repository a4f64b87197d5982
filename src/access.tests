import calls { Edit, Seen }
import server/access_test { Customer }
import server/scenarios { TestClient, anonymous, wait }
import server/two_worlds
import ../share/plan { Subject }
import ./account { joined, signed_in }
import ./board { Phase }
import ./guiding
import ./helpers {
  approve, ask_to_leave, booked, cancel, confirm, new_guide, offer, paying_back, plan_for, post,
  rider_names, shown, tick, ticking, update,
}
import ./leaving
import ./main { play }
import ./offers
import ./people { id_of, invited }

// This fails if a user can see or change what's another's, or use what's only for admins. It
// finds each export by itself. What the app is meant to share is listed here.
test "each route keeps users apart" with scenarios {
  set_time_limit(5m)
  access_test.run(play, set_up_users, [
    :shared("/_calls/account/join"),
    :shared("/_calls/reset/*"),
    :shared("/_calls/board/upcoming"),
    :shared("/_calls/board/outing"),
    :shared_input("POST /_calls/offers/*", "outing_id"),
  ])
}

// The test above lets a `:shared` route send anything. This one plays a scene twice, changing only
// a secret, and fails if any route then sends an outsider something different.
test "only an admin can tell what a member's email address is" with scenarios {
  set_time_limit(5m)
  two_worlds.run(play, worlds => {
    (admin, gus, (bo, _)) = (signed_in("admin"), new_guide("gus"), invited("bo"))
    _ = worlds.secretly_either(
      owner: admin,
      outsiders: [bo, gus, anonymous()],
      () => admin.post_call(Server.people.invite("Ann", "ann@example.com", :photographer)),
      () => admin.post_call(Server.people.invite("Ann", "amy@example.com", :photographer)),
    )
    run_an_outing(gus, bo, signed_in("admin"), "Owls")
  })
}

// The group has to depend on which shares Ann can afford, here 12,000, 6,000 and 4,000. So each
// pair of limits affords the same ones, and nothing else about her limit may show.
test "nobody else can tell what a limit is, not even the guide or an admin" with scenarios {
  set_time_limit(5m)
  (low, high) = each((6_000, 11_999), (4_000, 5_999), (1, 3_999))
  compare_limits(low, high, (_, _) => {})
}

// The guide has to see the group to confirm it, so these pairs afford the same shares too. Ann is
// booked with the first, and left out with the second.
test "a limit stays hidden once its outing is confirmed, and then canceled" with scenarios {
  set_time_limit(5m)
  (low, high, is_canceled) = each((6_000, 11_999, false), (1, 3_999, false), (6_000, 11_999, true))
  compare_limits(low, high, (gus, id) => {
    confirm(gus, id)
    if is_canceled { cancel(gus, id) }
  })
}

// Bo is booked alone and asks to leave, so Ann would have to pay it all. She would, or she
// wouldn't.
test "nobody else can tell what a standby limit is" with scenarios {
  set_time_limit(5m)
  (low, high) = each((12_000, 23_999), (6_000, 11_999))
  compare_limits(low, high, is_standby: true, (_, _) => {})
}

test "only the guide and its owner can tell whose a request to leave is" with scenarios {
  set_time_limit(5m)
  two_worlds.run(play, worlds => {
    (gus, ann, bo, cy) = (new_guide("gus"), joined("ann"), joined("bo"), joined("cy"))
    id = booked(gus, [ann, bo, cy], 8_000)
    _ = worlds.secretly_either(
      owner: gus,
      outsiders: [cy, signed_in("admin"), anonymous()],
      () => ann.post_call(Server.leaving.set_leaving(id, true)),
      () => bo.post_call(Server.leaving.set_leaving(id, true)),
    )
    run_an_outing(gus, cy, signed_in("admin"), "Owls")
  })
}

// Nobody looks while it's open, so it mustn't even show whether Ann could have gone.
test "nothing about a limit shows once its outing is canceled or has lapsed" with scenarios {
  set_time_limit(5m)
  is_canceled = each(true, false)
  compare_limits(1, 12_000, (gus, id) => {
    if is_canceled {
      gus.send(Server.guiding.cancel(id, Seen.of(Phase.open), "The river is up."))
    } else {
      wait(18h)
      expect shown(gus, id).phase is :lapsed
    }
  })
}

// privacy.stet has no proof for this call. Once Ann's offer has gone, nothing of it may be left.
test "nothing about a limit shows once its owner is disabled" with scenarios {
  set_time_limit(5m)
  compare_limits(1, 12_000, (_, id) => {
    expect shown(signed_in("ann"), id).my_limit is not none  // She can't read it afterward.
    admin = signed_in("admin")
    admin.send(Server.people.set_disabled(id_of(admin, "ann"), true))
  })
}

// Ann offers `low` in one world and `high` in the other, and then `ending` is given the outing's
// guide and its id.
fn compare_limits(
  low: Int,
  high: Int,
  is_standby: Bool = false,
  ending: concurrent fn(TestClient, Str),
) {
  two_worlds.run(play, worlds => {
    (gus, ann, bo) = (new_guide("gus"), joined("ann"), joined("bo"))
    id = post(gus, "Lions", cost: 12_000, places: 3, day: 2)
    offer(bo, id, 12_000)
    if is_standby {
      confirm(gus, id)
      ask_to_leave(bo, id)
    }

    terms = Seen.of(shown(ann, id).terms)
    _ = worlds.secretly_either(
      owner: ann,
      outsiders: [gus, bo, signed_in("admin"), anonymous()],
      () => ann.post_call(Server.offers.set_limit(id, terms, Edit.of(none, some(low)))),
      () => ann.post_call(Server.offers.set_limit(id, terms, Edit.of(none, some(high)))),
    )
    ending(gus, id)
    run_an_outing(gus, bo, signed_in("admin"), "Owls")
  })
}

// Takes an outing from posting to a refund, since the tests can't make up these calls' arguments.
fn run_an_outing(guide: TestClient, rider: TestClient, newcomer: TestClient, title: Str) {
  id = post(guide, title, day: 7)
  update(guide, id, plan_for(title, cost: 5_000, day: 7))
  offer(rider, id, 7_000)
  confirm(guide, id)
  name = rider_names(guide, id)[0]
  for has_paid in [true, false, true] { guide.send(ticking(guide, id, name, has_paid)) }
  ask_to_leave(rider, id)
  offer(newcomer, id, 5_000)
  approve(guide, id)
  offer(rider, id, 2_500)
  approve(guide, id)

  off = post(guide, title, cost: 5_000, day: 8)
  offer(rider, off, 7_000)
  confirm(guide, off)
  tick(guide, off, name)
  cancel(guide, off)
  guide.send(paying_back(guide, off, name))
}

// This is called for each of two users, on one server. If the test can't make an export work, it
// prints a line to add here, and a release waits for that.
fn set_up_users(name: Str) -> Customer {
  (user, signed_out, admin) = (joined(name), joined("old-{name}"), signed_in("admin"))
  expect signed_out.post("/_calls/sign_out", "").status() == 204
  ((guide, _), (leaver, leaver_id)) =
    (invited("guide-{name}", :guide), invited("left-{name}", :admin))
  id = post(guide, "An outing by {name}")
  offer(user, id, 7_000)
  for subject in Subject.all.reversed() {
    var plan = plan_for("An outing by {name}")
    plan.description.subject = subject
    update(guide, id, plan)
  }

  run_an_outing(guide, user, joined("late-{name}"), "A booked outing by {name}")
  Customer {
    people: [guide, user],
    staff: [copy admin],
    staff_only: ["/_calls/people/*"],
    refused: [(signed_out, "/_calls/account/me")],
    leavers: [(leaver, admin.new_call(Server.people.set_disabled(leaver_id, true)))],
  }
}
