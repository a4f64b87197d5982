// Outings that leave too close together for one person to go on both.
import calls { Edit, Seen }
import tasks
import test_tabs
import server/scenarios { TestClient, checkpoint, kill, move_clock, set_peer, start, wait }
import ./account { joined, signed_in }
import ./board { Phase }
import ./helpers {
  approval, ask_to_leave, cancel, confirm, confirmation, mail_to, move, moving, new_guide, offer,
  post, rider_names, shown, subjects_to, time_of, wait_until, withdraw,
}
import ./main { play }
import ./offers

with scenarios

data Rivals { gus: TestClient, lions: Text, hal: TestClient, cheetahs: Text }

// Ann and Bo would go on Gus's outing, and Ann and Cy on Hal's, for which Di is waiting.
fn rivals() -> Rivals {
  (gus, hal, ann) = (new_guide("gus"), new_guide("hal"), joined("ann"))
  (lions, cheetahs) = (post(gus, "Lions", places: 2), post(hal, "Cheetahs", places: 2))
  for person in [copy ann, joined("bo")] { offer(person, lions, 12_000) }
  for person in [ann, joined("cy"), joined("di")] { offer(person, cheetahs, 12_000) }
  Rivals { gus, lions, hal, cheetahs }
}

test "a confirmation withdraws its riders' clashing offers, and their mail says so" {
  play(() => {
    (Rivals { gus, lions, hal, cheetahs }, since) = (rivals(), checkpoint())
    loaded = confirmation(hal, cheetahs)
    expect rider_names(hal, cheetahs) == ["ann", "cy"]
    confirm(gus, lions)
    listing = shown(hal, cheetahs)
    expect (listing.offer_count, listing.share) == (2, some(12_000))
    expect rider_names(hal, cheetahs) == ["cy", "di"]
    wait(1m)
    expect ["ann", "bo"].map(name => mail_to(name, since).map(text => text.contains("Cheetahs")))
      == [[true], [false]]

    expect hal.send(loaded) fails e and e.message.starts_with("The group or its price has changed")
    confirm(hal, cheetahs)
    expect rider_names(hal, cheetahs) == ["cy", "di"]
  })
}

test "of two guides who confirm one person at once, just one succeeds" {
  play(() => {
    Rivals { gus, lions, hal, cheetahs } = rivals()
    racers = [gus.new_call(confirmation(gus, lions)), hal.new_call(confirmation(hal, cheetahs))]
    simulate(only: [], () => {
      is_saved = tasks.map_index(2, i => racers[i].send().status() < 300)
      expect is_saved[0] != is_saved[1]
      expect [lions, cheetahs].map(id => shown(gus, id).phase is :confirmed) == is_saved
    })
  })
}

test "outings clash if they leave less than 3 hours apart, until the booking is canceled" {
  play(() => {
    (gus, ann) = (new_guide("gus"), joined("ann"))
    ids = ["03:00", "03:01", "06:00", "08:59", "09:00"].map(at => post(gus, at, places: 2, at: at))
    for id in ids { offer(ann, id, 24_000) }
    confirm(gus, ids[2])
    expect ids.map(id => shown(ann, id).my_limit is not none) == [true, false, true, false, true]
    expect offer(ann, ids[3], 24_000) fails e and e.kind is :invalid

    cancel(gus, ids[2])
    expect shown(ann, ids[3]).my_limit is none
    offer(ann, ids[3], 24_000)
  })
}

test "a booking clashes across midnight, and only for those who are booked" {
  play(() => {
    (gus, ann, bo) = (new_guide("gus"), joined("ann"), joined("bo"))
    late = post(gus, "Leopards", places: 2, at: "23:00")
    [one, two] = ["01:00", "02:00"].map(at => post(gus, at, places: 2, day: 7, at: at)) else never
    offer(ann, late, 24_000)
    offer(bo, late, 100)
    confirm(gus, late)
    expect offer(ann, one, 24_000) fails e and e.kind is :invalid
    offer(ann, two, 24_000)
    offer(bo, one, 24_000)
  })
}

test "a booking's mail names just the outings that its own reader lost an offer on" {
  play(() => {
    (gus, ann, bo) = (new_guide("gus"), joined("ann"), joined("bo"))
    [id, owls, rhinos, birds, off] = [
      ("Lions", "06:00"), ("Owls", "04:00"), ("Rhinos", "07:30"), ("Birds", "09:00"),
      ("Off", "06:00"),
    ].map(((title, at)) => post(gus, title, at: at)) else never

    for each_id in [id, rhinos, owls, birds, off] { offer(ann, each_id, 24_000) }
    for each_id in [id, rhinos] { offer(bo, each_id, 100) }
    cancel(gus, off)
    wait(1m)
    since = checkpoint()
    confirm(gus, id)
    wait(1m)
    expect mail_to("ann", since) == [
      """
        You're going on “Lions” on 6 March 2027. Your share is KSh 24,000, to pay to gus.
        It leaves at 06:00 EAT. Meeting point: Talek Gate

        Outings that leave less than 3 hours apart clash, so this booking withdrew your offer on:
        - “Owls” on 6 March 2027 at 04:00
        - “Rhinos” on 6 March 2027 at 07:30

        https://app.example/outings/{id}

        """,
    ]
    expect mail_to("bo", since).map(text => text.contains("Rhinos")) == [false]
    expect (shown(bo, rhinos).my_limit, shown(ann, off).my_limit) == (some(100), some(24_000))
  })
}

test "if a booking's mail is skipped, nothing names the offer that it withdrew" {
  play(() => {
    (gus, ann) = (new_guide("gus"), joined("ann"))
    (lions, cheetahs) = (post(gus, "Lions"), post(new_guide("hal"), "Cheetahs"))
    for id in [lions, cheetahs] { offer(ann, id, 24_000) }
    set_peer("smtp", :down)
    confirm(gus, lions)
    cancel(gus, lions)
    wait(1m)
    since = checkpoint()
    set_peer("smtp", :ok)
    wait(1h)
    expect subjects_to("ann", since) == ["Your outing has been canceled"]
    expect not mail_to("ann", since)[0].contains("Cheetahs")
    expect shown(ann, cheetahs).my_limit is none
    offer(ann, cheetahs, 24_000)
  })
}

test "of a confirmation and an offer that clashes with it, the offer never lasts" {
  play(() => {
    Rivals { gus, lions, cheetahs, .. } = rivals()
    bo = signed_in("bo")
    terms = Seen.of(shown(bo, cheetahs).terms)
    offering = Server.offers.set_limit(cheetahs, terms, Edit.of(none, some(12_000)))
    racers = [gus.new_call(confirmation(gus, lions)), bo.new_call(offering)]
    simulate(only: [], () => {
      is_saved = tasks.map_index(2, i => racers[i].send().status() < 300)
      expect is_saved[0] and shown(bo, cheetahs).my_limit is none
    })
  })
}

test "guiding an outing isn't a booking" {
  play(() => {
    Rivals { gus, lions, hal, cheetahs } = rivals()
    offer(gus, cheetahs, 12_000)
    confirm(gus, lions)
    expect shown(gus, cheetahs).my_limit == 12_000
    offer(gus, cheetahs, 13_000)
    confirm(hal, cheetahs)
  })
}

// Bo has asked to leave Gus's outing. Cy is on standby for it, and would go alone on Hal's.
fn rivals_for_cy() -> Rivals {
  (gus, hal, bo, cy) = (new_guide("gus"), new_guide("hal"), joined("bo"), joined("cy"))
  (lions, cheetahs) = (post(gus, "Lions", places: 2), post(hal, "Cheetahs"))
  for person in [joined("ann"), copy bo, copy cy] { offer(person, lions, 12_000) }
  confirm(gus, lions)
  offer(cy, cheetahs, 24_000)
  ask_to_leave(bo, lions)
  wait(1m)
  Rivals { gus, lions, hal, cheetahs }
}

test "of a proposal and a confirmation that clash, the first withdraws the offer for the second" {
  is_gus_first = each(true, false)
  play(() => {
    (Rivals { gus, lions, hal, cheetahs }, bo, cy) =
      (rivals_for_cy(), signed_in("bo"), signed_in("cy"))
    expect offer(bo, cheetahs, 12_000) fails e and e.message.starts_with("You're booked on “Lions”")
    (gus_saw, hal_saw, since) = (approval(gus, lions), confirmation(hal, cheetahs), checkpoint())
    if is_gus_first {
      gus.send(gus_saw)
      expect hal.send(hal_saw) fails e and e.code == "changed_elsewhere"
      expect shown(cy, cheetahs).my_limit is none and rider_names(gus, lions) == ["ann", "cy"]
      offer(bo, cheetahs, 12_000)
    } else {
      hal.send(hal_saw)
      expect gus.send(gus_saw) fails e and e.code == "changed_elsewhere"
      expect shown(cy, lions).my_limit is none and rider_names(gus, lions) == ["ann", "bo"]
    }

    wait(1m)
    lost = if is_gus_first { "Cheetahs" } else { "Lions" }
    expect mail_to("cy", since).map(text => text.contains("your offer on:\n- “{lost}”")) == [true]
  })
}

test "of a proposal and a confirmation that book one person at once, just one succeeds" {
  play(() => {
    Rivals { gus, lions, hal, cheetahs } = rivals_for_cy()
    racers = [gus.new_call(approval(gus, lions)), hal.new_call(confirmation(hal, cheetahs))]
    simulate(only: [], () => {
      is_saved = tasks.map_index(2, i => racers[i].send().status() < 300)
      expect is_saved[0] != is_saved[1]
      expect [rider_names(gus, lions).has("cy"), rider_names(hal, cheetahs).has("cy")] == is_saved
    })
  })
}

// An earlier release could leave Ann booked, with an open offer that clashes. This one only can if
// the clock is put back, and reopens an outing that had lapsed when she was booked.
test "a clash that's already saved is left alone, and its offer can be withdrawn" with test_tabs {
  play(() => {
    (gus, ann) = (new_guide("gus"), joined("ann"))
    (owls, lions) =
      (post(gus, "Owls", day: 1, at: "13:00"), post(gus, "Lions", day: 1, at: "14:00"))
    for id in [owls, lions] { offer(ann, id, 24_000) }
    wait(1h)
    confirm(gus, lions)
    move_clock(-30m)
    expect shown(ann, owls).standing is :going
    expect offer(ann, owls, 25_000) fails e and e.message.starts_with("You're booked on “Lions”")
    move(gus, owls, "13:30")
    move(gus, lions, "13:45")
    if each(true, false) {
      confirm(gus, owls)
      expect [owls, lions].map(id => rider_names(gus, id)[0]) == ["ann", "ann"]
    } else {
      tab = ann.open_tab("/outings/{owls}")
      expect tab.is_visible(
        "Your offer of KSh 24,000 still stands, so you could be booked on both."
      )
      tab.click("Withdraw")
      tab.click("Withdraw my offer")
      expect tab.is_visible("This clashes with your booking") and shown(ann, owls).offer_count == 0
    }
  })
}

// ## Moving an outing

const would_clash = "That's less than 3 hours from another outing for someone who is booked or offering on this one. Choose another time."

type Stake = booked | offering | on_standby

// Posts an outing with one place, in which Ann has this stake. Returns its id.
fn post_for_ann(guide: TestClient, at: Str, stake: Stake, day: Int = 6) -> Text {
  id = post(guide, "At {at}", places: 1, day: day, at: at)
  if stake is :on_standby { offer(joined("rider{at[..2]}"), id, 24_000) }
  offer(signed_in("ann"), id, 24_000)
  if stake is not :offering { confirm(guide, id) }
  id
}

test "a move is refused if it would clash with a booking, and the refusal names nobody" {
  (here, there) = (each(Stake.all), each(Stake.all))
  play(() => {
    (gus, hal, ann) = (new_guide("gus"), new_guide("hal"), joined("ann"))
    ids = [post_for_ann(gus, "06:00", here), post_for_ann(hal, "12:00", there)]
    wait(1m)
    (standings, since) = (ids.map(id => shown(ann, id).standing), checkpoint())
    if here is :booked or there is :booked {
      for at in ["09:01", "12:00", "14:59"] {
        expect move(gus, ids[0], at) fails e and e.message == would_clash
      }

      wait(1m)
      expect time_of(ann, ids[0]) == "06:00" and since.outgoing_calls("").is_empty()
    } else {
      move(gus, ids[0], "12:00")
    }

    for at in ["09:00", "15:00"] { move(gus, ids[0], at) }
    expect ids.map(id => shown(ann, id).standing) == standings
  })
}

test "an offer that's too low to go still stops a move, until it's withdrawn" {
  play(() => {
    (gus, ann) = (new_guide("gus"), joined("ann"))
    (id, _) = (post(gus, "Lions"), post_for_ann(new_guide("hal"), "12:00", :booked))
    offer(ann, id, 1)
    expect move(gus, id, "09:01") fails e and e.message == would_clash
    withdraw(ann, id)
    wait(1m)
    since = checkpoint()
    move(gus, id, "09:01")
    wait(1m)
    expect time_of(ann, id) == "09:01" and since.outgoing_calls("").is_empty()
  })
}

test "a move clashes across midnight, until the other outing is canceled" {
  play(() => {
    (gus, _) = (new_guide("gus"), joined("ann"))
    (id, night) = (post_for_ann(gus, "18:00", :booked), post_for_ann(gus, "01:00", :booked, day: 7))
    expect move(gus, id, "22:01") fails e and e.message == would_clash
    cancel(gus, night)
    move(gus, id, "22:01")
  })
}

test "a move clashes with a booking that has left, but not with an offer that has closed" {
  there = each(Stake.all)
  play(() => {
    (gus, _) = (new_guide("gus"), joined("ann"))
    (id, _) = (post_for_ann(gus, "12:00", :booked), post_for_ann(gus, "06:00", there))
    wait_until("06:00")
    if there is :booked {
      expect move(gus, id, "08:00") fails e and e.message == would_clash
    } else {
      move(gus, id, "08:00")
    }
  })
}

test "a booking clashes at its new time, and no longer at its old one" {
  play(() => {
    (gus, ann) = (new_guide("gus"), joined("ann"))
    (dawn, noon) = (post_for_ann(gus, "06:00", :offering), post(gus, "Noon", at: "12:00"))
    move(gus, post_for_ann(gus, "07:00", :booked), "13:00")
    expect offer(ann, noon, 24_000) fails e and e.message.starts_with("You're booked on")
    expect shown(ann, dawn).my_limit is none
    offer(ann, dawn, 24_000)
  })
}

test "of two guides who move a person's bookings together at once, just one succeeds" {
  play(() => {
    (gus, hal, ann) = (new_guide("gus"), new_guide("hal"), joined("ann"))
    (dawn, dusk) = (post_for_ann(gus, "06:00", :booked), post_for_ann(hal, "18:00", :booked))
    racers = [gus.new_call(moving(gus, dawn, "12:00")), hal.new_call(moving(hal, dusk, "12:00"))]
    simulate(only: [], () => {
      is_saved = tasks.map_index(2, i => racers[i].send().status() < 300)
      expect is_saved[0] != is_saved[1]
      expect [dawn, dusk].map(id => time_of(ann, id) == "12:00") == is_saved
    })
  })
}

test "of a move and a confirmation that would clash, the move is refused or the offer goes" {
  play(() => {
    (gus, hal, ann) = (new_guide("gus"), new_guide("hal"), joined("ann"))
    (dawn, noon) = (post_for_ann(gus, "06:00", :offering), post_for_ann(hal, "12:00", :offering))
    racers = [gus.new_call(moving(gus, dawn, "12:00")), hal.new_call(confirmation(hal, noon))]
    simulate(only: [], () => {
      is_saved = tasks.map_index(2, i => racers[i].send().status() < 300)
      expect is_saved[1]
      expect (time_of(ann, dawn) == "12:00", shown(ann, dawn).my_limit is none)
        == (is_saved[0], is_saved[0])
    })
  })
}

// ## A plain model

type Person = ann | bo

// `minute` counts from the midnight that ends 6 March. Each outing has one place, and a move takes
// it to its other time, or back.
table Trip | day: Int | at: Str | minute: Int | other_at: Str | other_minute: Int {
  late     | 6        | "23:00" | -60         | "23:01"       | -59
  night    | 7        | "01:59" | 119         | "05:00"       | 300
  early    | 7        | "02:00" | 120         | "02:01"       | 121
}

type Step =
  | offer(Person, Trip)
  | withdraw(Person, Trip)
  | confirm(Trip)
  | move(Trip)
  | cancel(Trip)
  | restart

type Steps = List<Step> where it.size <= 8
type Opening = List<(Person, Trip)> where it.size <= 6

// The first in `line` goes.
data Vehicle { trip: Trip, line: List<Person> = [], phase: Phase = :open, is_moved: Bool = false }

fn Vehicle.minute(self) -> Int {
  if @is_moved { @trip.other_minute } else { @trip.minute }
}

fn Vehicle.carries(self, person: Person) -> Bool { @phase is :confirmed and @line[0] == person }

fn Vehicle.is_open_to(self, person: Person) -> Bool {
  @phase is not :canceled and not @carries(person)
}

fn clash(a: Vehicle, b: Vehicle) -> Bool {
  a.trip != b.trip and (a.minute() - b.minute()).abs() < 180
}

// Whether anyone is booked on one outing, and is booked or offering on another that clashes.
fn has_any_clash(model: [Vehicle]) -> Bool {
  model.any(a => model.any(b => {
    clash(a, b) and b.phase is not :canceled and b.line.any(person => a.carries(person))
  }))
}

// Returns whether the step is accepted.
fn follow(edit model: List<Vehicle>, step: Step) -> Bool {
  match step {
    :offer(person, trip) => {
      if model.any(other => other.carries(person) and clash(other, model[Int(trip)])) {
        return false
      }

      edit vehicle = model[Int(trip)]
      if not vehicle.is_open_to(person) { return false }
      if not vehicle.line.has(person) { vehicle.line.push(person) }
    }
    :withdraw(person, trip) => {
      if not model[Int(trip)].is_open_to(person) { return false }
      model[Int(trip)].line.retain(it => it != person)
    }
    :confirm(trip) => {
      if model[Int(trip)].phase is not :open { return false }
      rider = model[Int(trip)].line.first() else return false
      model[Int(trip)].phase = :confirmed
      confirmed = model[Int(trip)]
      for edit other in model {
        if other.is_open_to(rider) and clash(other, confirmed) {
          other.line.retain(it => it != rider)
        }
      }
    }
    :move(trip) => {
      var moved = model
      moved[Int(trip)].is_moved = not moved[Int(trip)].is_moved
      if model[Int(trip)].phase is :canceled or has_any_clash(moved) { return false }
      model = moved
    }
    :cancel(trip) => return replace(edit model[Int(trip)].phase, :canceled) is not :canceled
    :restart => {}
  }

  true
}

fn compare(steps: [Step]) {
  play(() => {
    (gus, people) = (new_guide("gus"), Person.all.map(it => joined(it.name)))
    ids = Trip.all.map(trip => post(gus, trip.name, places: 1, day: trip.day, at: trip.at))
    var model = Trip.all.map(trip => Vehicle { trip })
    for step in steps {
      is_accepted = {
        match step {
          :offer(person, trip) => offer(people[Int(person)], ids[Int(trip)], 24_000)
          :withdraw(person, trip) => withdraw(people[Int(person)], ids[Int(trip)])
          :confirm(trip) => confirm(gus, ids[Int(trip)])
          :move(trip) => {
            move(
              gus,
              ids[Int(trip)],
              if model[Int(trip)].is_moved { trip.at } else { trip.other_at },
            )
          }
          :cancel(trip) => cancel(gus, ids[Int(trip)])
          :restart => {
            kill()
            start([])
          }
        }

        true
      } catch _ {
        false
      }

      expect is_accepted == follow(edit model, step)
      for person in Person.all {
        told = ids.map(id => shown(people[Int(person)], id))
        expect told.map(it => it.my_limit is not none) == model.map(it => it.line.has(person))
        expect told.map(it => it.phase is :confirmed and it.standing is :going)
          == model.map(it => it.carries(person))
      }
    }
  })
}

fn offering(opening: Opening) -> List<Step> {
  opening.map(((person, trip)) => Step.offer(person, trip))
}

test "the server agrees with a plain model of several outings" (opening: Opening, steps: Steps) {
  set_time_limit(5m)
  compare(offering(opening) + steps)
}

// Drawn steps seldom reach a move that would clash. Here the outings begin apart, and end up moved
// together.
test "the server agrees with that model while outings move" (
  opening: Opening,
  first: Trip,
  second: Trip,
) {
  set_time_limit(5m)
  ending: List<Step> = [
    :confirm(first),
    :confirm(second),
    :move(:late),
    :move(:early),
    :move(:night),
  ]
  compare([Step.move(:night)] + offering(opening) + ending)
}
