import test_tabs
import time
import server/scenarios { anonymous, wait }
import ./account { joined, signed_in }
import ./helpers {
  cancel, confirm, move, new_guide, offer, paying_back, plan_for, post, refunds, rider_names, shown,
  tick, time_of, update, withdraw,
}
import ./main { play }
import ./board
import ./people { invited }

with scenarios

test "only a guide can post an outing" {
  play(() => {
    posting = Server.guiding.post(plan_for("Lions"))
    expect anonymous().send(posting) fails e and e.kind is :signed_out
    expect joined("ann").send(posting) fails e and e.message == "Only a guide can post an outing."
    _ = new_guide("gus").send(posting)
  })
}

test "an outing can't be posted for this morning" {
  play(() => {
    expect post(new_guide("gus"), "Lions", day: 1) fails e and e.message.contains("still to come")
  })
}

test "the first and last days that can be written are handled like any other" with test_tabs {
  play(() => {
    (gus, ann) = (new_guide("gus"), joined("ann"))
    var plan = plan_for("Lions")
    plan.terms.day = time.Date.of(0, 1, 1) else never
    expect gus.send(Server.guiding.post(plan)) fails e and e.message.contains("still to come")
    plan.terms.day = time.Date.of(9999, 12, 31) else never
    id = gus.send(Server.guiding.post(plan))
    offer(ann, id, 24_000)
    confirm(gus, id)
    expect ann.open_tab("/").is_visible("You're booked")
  })
}

test "a guide can always mend the description, but the day, cost or places only with no offers" {
  play(() => {
    (gus, ann) = (new_guide("gus"), joined("ann"))
    id = post(gus, "Loins")
    offer(ann, id, 9_000)
    update(gus, id, plan_for("Lions"))
    changed =
      each(plan_for("Lions", cost: 1), plan_for("Lions", places: 5), plan_for("Lions", day: 7))
    expect update(gus, id, changed) fails e and e.message.starts_with("Someone has made an offer")

    withdraw(ann, id)
    expect update(gus, id, plan_for("Lions", day: 1)) fails e
      and e.message.contains("still to come")
    update(gus, id, changed)
    listing = shown(ann, id)
    expect (listing.description.title, listing.terms) == ("Lions", changed.terms)
  })
}

test "nobody else can edit an outing, and only an admin can cancel it for its guide" {
  play(() => {
    (id, hal, admin) = (post(new_guide("gus"), "Lions"), new_guide("hal"), signed_in("admin"))
    expect update(hal, id, plan_for("Mine")) fails e and e.kind is :forbidden
    expect update(admin, id, plan_for("Mine")) fails e and e.kind is :forbidden
    expect cancel(hal, id) fails e and e.kind is :forbidden
    cancel(admin, id)
    expect shown(hal, id).phase is :canceled
  })
}

test "a canceled outing leaves the board, and nothing more can be done with it" {
  play(() => {
    (gus, ann) = (new_guide("gus"), joined("ann"))
    id = post(gus, "Lions")
    offer(ann, id, 24_000)
    cancel(gus, id)
    expect ann.send(Server.board.upcoming()).is_empty()
    refusal = "This outing has been canceled."
    expect offer(ann, id, 9_000) fails e and e.message == refusal
    expect confirm(gus, id) fails e and e.message == refusal
    expect update(gus, id, plan_for("Owls")) fails e and e.message == refusal
    expect cancel(gus, id) fails e and e.message == refusal
  })
}

test "a confirmed outing can be canceled knowingly, until the end of its day" {
  play(() => {
    (gus, ann) = (new_guide("gus"), joined("ann"))
    (lions, owls) = (post(gus, "Lions", day: 2), post(gus, "Owls", day: 2, at: "09:00"))
    for id in [lions, owls] {
      offer(ann, id, 24_000)
      confirm(gus, id)
    }

    expect gus.send(Server.guiding.cancel(lions, Seen.of(Phase.open), "Too few.")) fails e
      and e.message.contains("has just been confirmed")
    wait(35h + 55m)
    cancel(gus, lions)
    wait(5m)
    expect cancel(gus, owls) fails e and e.message == "This outing's time has passed."
  })
}

test "a guide who is made a photographer can't post, but still runs their outings" {
  play(() => {
    ((gus, gus_id), ann) = (invited("gus", :guide), joined("ann"))
    id = post(gus, "Lions")
    for person in [ann, joined("bo")] { offer(person, id, 12_000) }
    signed_in("admin").send(Server.people.set_role(gus_id, :photographer))
    expect post(gus, "Owls") fails e and e.message == "Only a guide can post an outing."

    confirm(gus, id)
    move(gus, id, "07:00")
    tick(gus, id, "ann")
    cancel(gus, id)
    expect time_of(ann, id) == "07:00" and refunds(ann, id) == ["ann 12000"]
    gus.send(paying_back(gus, id, "ann"))
    expect refunds(ann, id).is_empty()
  })
}

test "a disabled guide's outing takes offers, which only they can confirm once they're back"
    with test_tabs {
  play(() => {
    ((gus, gus_id), admin) = (invited("gus", :guide), signed_in("admin"))
    (id, ann, bo) = (post(gus, "Lions"), joined("ann"), joined("bo"))
    offer(ann, id, 12_000)
    admin.send(Server.people.set_disabled(gus_id, true))
    offer(bo, id, 12_000)
    for person in [ann, bo] {
      expect person.open_tab("/outings/{id}").is_visible("You'd go, for KSh 12,000")
    }

    expect confirm(admin, id) fails e and e.message == "Only this outing's guide can do that."
    admin.send(Server.people.set_disabled(gus_id, false))
    confirm(signed_in("gus"), id)
    expect rider_names(ann, id) == ["ann", "bo"]
  })
}
