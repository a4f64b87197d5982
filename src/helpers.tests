// What the scenes share. A scene starts on Monday 2027-03-01, just after noon in East Africa.
import calls { Edit, ExportCall, Seen }
import test_tabs { BrowserTab, css }
import time
import server/scenarios { Checkpoint, TestClient, wait }
import ../share/plan { Description, Plan, Terms }
import ./account { joined }
import ./board { Listing, Standing }
import ./guiding
import ./leaving
import ./offers
import ./payments
import ./people { invited }

// ## Posting and editing

pub fn new_guide(name: Str) -> TestClient { invited(name, :guide).0 }

// An outing on that day of March 2027.
pub fn plan_for(
  title: Str,
  cost: Int = 24_000,
  places: Int = 4,
  day: Int = 6,
  at: Str = "06:00",
) -> Plan {
  Plan {
    description: Description { title, meeting_point: "Talek Gate" },
    terms: Terms {
      day: time.Date.of(2027, 3, day) else never,
      leaves_at: time.TimeOfDay.parse(at) else never,
      cost,
      places,
    },
  }
}

// Returns the outing's id.
pub fn post(
  guide: TestClient,
  title: Str,
  cost: Int = 24_000,
  places: Int = 4,
  day: Int = 6,
  at: Str = "06:00",
) -> Text {
  guide.send(Server.guiding.post(plan_for(title, cost, places, day, at)))
}

pub fn update(guide: TestClient, id: Str, plan: Plan) {
  Listing { description, terms, .. } = shown(guide, id)
  _ = guide.send(Server.guiding.update(id, Edit.of(Plan { description, terms }, plan)))
}

// Changes just the time, from a form that's up to date.
pub fn move(guide: TestClient, id: Str, at: Str) { _ = guide.send(moving(guide, id, at)) }

pub fn moving(guide: TestClient, id: Str, at: Str) -> ExportCall<Plan> {
  Listing { description, terms, .. } = shown(guide, id)
  leaves_at = time.TimeOfDay.parse(at) else never
  moved = Plan { description, terms: Terms { ..terms, leaves_at } }
  Server.guiding.update(id, Edit.of(Plan { description, terms }, moved))
}

pub fn cancel(person: TestClient, id: Str, reason: Str = "The river is up.") {
  person.send(Server.guiding.cancel(id, Seen.of(shown(person, id).phase), reason))
}

// ## Offering and confirming

// Makes or changes an offer, from a screen that's up to date.
pub fn offer(person: TestClient, id: Str, limit: Int) {
  listing = shown(person, id)
  _ = person.send(
    Server.offers.set_limit(id, Seen.of(listing.terms), Edit.of(listing.my_limit, some(limit)))
  )
}

pub fn withdraw(person: TestClient, id: Str) {
  person.send(Server.offers.withdraw(id, Seen.of(shown(person, id).my_limit)))
}

// The call that Confirm would make, on a screen that the guide loads now.
pub fn confirmation(guide: TestClient, id: Str) -> ExportCall<()> {
  Server.guiding.confirm(id, Seen.of(guide.send(Server.board.outing(id)).group))
}

pub fn confirm(guide: TestClient, id: Str) { guide.send(confirmation(guide, id)) }

// ## Leaving, and proposals

pub fn ask_to_leave(rider: TestClient, id: Str) { rider.send(Server.leaving.set_leaving(id, true)) }

pub fn take_back(rider: TestClient, id: Str) { rider.send(Server.leaving.set_leaving(id, false)) }

// The call that would confirm the proposal, on a screen that the guide loads now.
pub fn approval(guide: TestClient, id: Str) -> ExportCall<()> {
  Server.guiding.confirm_proposal(id, Seen.of(guide.send(Server.board.outing(id)).proposal))
}

pub fn approve(guide: TestClient, id: Str) { guide.send(approval(guide, id)) }

// ## Payments

// The call that a rider's box would make, on a screen that the guide loads now.
pub fn ticking(guide: TestClient, id: Str, name: Str, has_paid: Bool = true) -> ExportCall<()> {
  detail = guide.send(Server.board.outing(id))
  rider = detail.riders.first_where(it => it.name == name) else panic("they aren't in the group")
  (share, refund) = (
    detail.group?.share else never,
    detail.refunds.first_where(it => it.id == rider.id)?.amount else 0,
  )
  Server.payments.set_paid(rider.id, id, has_paid, Seen.of(share), Seen.of(refund))
}

pub fn tick(guide: TestClient, id: Str, name: Str) { guide.send(ticking(guide, id, name)) }

// The call that a refund's button would make, likewise.
pub fn paying_back(guide: TestClient, id: Str, name: Str) -> ExportCall<()> {
  refunds = guide.send(Server.board.outing(id)).refunds
  refund = refunds.first_where(it => it.name == name) else panic("they aren't due a refund")
  Server.payments.pay_back(refund.id, id, Seen.of(refund.amount))
}

// ## What someone is shown

pub fn shown(person: TestClient, id: Str) -> Listing {
  person.send(Server.board.outing(id)).listing
}

pub fn standings(people: [TestClient], id: Str) -> List<Standing> {
  people.map(person => shown(person, id).standing)
}

// The time that this person is shown, as in "06:00".
pub fn time_of(person: TestClient, id: Str) -> Text {
  leaves_at = shown(person, id).terms.leaves_at
  "{leaves_at.hour.zero_pad(2)}:{leaves_at.minute.zero_pad(2)}"
}

pub fn rider_names(person: TestClient, id: Str) -> List<Text> {
  person.send(Server.board.outing(id)).riders.map(rider => rider.name)
}

// Those whom this person is told have asked to leave.
pub fn leavers(person: TestClient, id: Str) -> List<Text> {
  detail = person.send(Server.board.outing(id))
  detail.leaving_ids.map(
    leaver => detail.riders.first_where(it => it.id == leaver)?.name else "a stranger"
  )
}

// The proposal on the guide's screen, as in "cy di for bo at 8000".
pub fn proposed(guide: TestClient, id: Str) -> Text {
  detail = guide.send(Server.board.outing(id))
  proposal = detail.proposal else return "nobody"
  leaving = proposal.leaving.map(
    leaver => detail.riders.first_where(it => it.id == leaver)?.name else "a stranger"
  )
  replacing = if leaving.is_empty() { "" } else { " for {leaving.join(" ")}" }
  "{detail.joining.map(it => it.name).join(" ")}{replacing} at {proposal.share}"
}

// The refunds that this person is shown, in the order of the names.
pub fn refunds(person: TestClient, id: Str) -> List<Text> {
  person.send(Server.board.outing(id)).refunds.map(it => "{it.name} {it.amount}").sorted()
}

// ## Outings to start from

pub data Party { id: Text, gus: TestClient, ann: TestClient, bo: TestClient, cy: TestClient }

// Gus posts "Lions", and the first few of Ann, Bo and Cy offer these limits, in that order.
pub fn party(limits: [Int], cost: Int = 24_000, places: Int = 4, day: Int = 6) -> Party {
  (gus, people) = (new_guide("gus"), ["ann", "bo", "cy"].map(name => joined(name)))
  id = post(gus, "Lions", cost, places, day)
  for i, limit in limits { offer(people[i], id, limit) }
  Party { id, gus, ann: people[0], bo: people[1], cy: people[2] }
}

// Returns Gus, and the id of his "Lions", which has 2 places. These people offer 12,000, in this
// order, so the first two would go.
pub fn full_outing(names: [Str] = ["ann", "bo", "cy"]) -> (TestClient, Text) {
  gus = new_guide("gus")
  id = post(gus, "Lions", places: 2)
  for name in names { offer(joined(name), id, 12_000) }
  (gus, id)
}

// Posts an outing, and confirms these riders on it, each with the same limit. Returns its id.
pub fn booked(
  guide: TestClient,
  riders: [TestClient],
  limit: Int,
  cost: Int = 24_000,
  places: Int = 4,
) -> Text {
  id = post(guide, "Lions", cost, places)
  for rider in riders { offer(rider, id, limit) }
  confirm(guide, id)
  id
}

// ## The page

pub const limit_field = "The most you'd pay"

// The headline of the reader's own card, and the sentence under it.
pub fn verdict(tab: BrowserTab) -> Text { tab.texts(css(".verdict > *")).join(" | ") }

// Presses a guide's button, and says yes to its question.
pub fn confirm_by(tab: BrowserTab, button: Str) {
  tab.click(button)
  tab.click("Confirm")
}

// ## Time and mail

// Waits until that time on 6 March, in East Africa.
pub fn wait_until(at: Str) {
  wait(plan_for("Lions", at: at).terms.departure() - Clock.now())
}

// The text of each mail that the relay has taken for this person.
pub fn mail_to(name: Str, since: Checkpoint) -> List<Text> {
  since.outgoing_calls("MAIL {name}@example.com").map(call => call.body)
}

// Each mail's text, without its link.
pub fn texts_to(name: Str, since: Checkpoint) -> List<Text> {
  mail_to(name, since).map(text => Text(text.cut_text("\n\nhttps://").0))
}

pub fn subjects_to(name: Str, since: Checkpoint) -> List<Text> {
  since.outgoing_calls("MAIL {name}@example.com").map(call => call.header("subject"))
}
