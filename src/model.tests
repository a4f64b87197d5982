// Plays drawn steps on the real server and on a plain model that's written from the spec. This
// covers what joins the proved parts: who the caller is, what's sent, the clock and a restart.
import calls { Seen }
import server/scenarios { TestClient, kill, start, wait }
import ../share/money { Shillings }
import ./account { signed_in }
import ./board { Phase, Refund, Standing }
import ./grouping { Group }
import ./guiding
import ./helpers {
  ask_to_leave, proposed, take_back, cancel, move, new_guide, offer, post, rider_names, shown,
  withdraw,
}
import ./main { play }
import ./payments
import ./people { invited }
import ./proposals { Proposal }

type Person = ann | bo | cy | di

// The outing costs 1,000 and has three places, so these are on either side of each share.
table Limit   | amount: Int {
  too_little  | 333
  third       | 334
  under_half  | 499
  half        | 500
  under_whole | 999
  whole       | 1_000
}

type Step =
  | offer(Person, Limit)
  | withdraw(Person)
  | disable(Person)  // and let back in
  | load             // The guide loads their screen.
  | confirm          // from the screen that they loaded last
  | ask_to_leave(Person)
  | take_back(Person)
  | approve         // The guide confirms the proposal on that screen,
  | tick(Person)    // or ticks the share that it has,
  | untick(Person)  // or unticks with the refund that it has.
  | pay_back(Person)
  | move  // from 06:00 to 15:00, or back
  | cancel
  | wait_for_departure
  | restart

type Steps = List<Step> where it.size <= 10
type Opening = List<(Person, Limit)> where it.size <= 6

data Booking { riders: List<Person> = [], share: Int? = none }

data Change { joining: List<Person>, leaving: List<Person>, share: Int }

data Model {
  line: List<(Person, Int)> = [],  // earliest first
  phase: Phase = :open,
  on_screen: Booking = Booking {},
  confirmed: Booking = Booking {},
  has_left: Bool = false,
  requests: List<Person> = [],  // earliest first
  change_on_screen: Change? = none,
  refunds_on_screen: List<Int> = [0, 0, 0, 0],  // by person
  released: List<Person> = [],
  held: List<Int> = [0, 0, 0, 0],  // by person
}

fn Model.is_open_to(self, person: Person) -> Bool {
  @phase is :open | :confirmed and not @has_left and not @confirmed.riders.has(person)
}

fn Model.has_standby(self) -> Bool { @phase is :confirmed and not @has_left }

fn Model.places(self) -> Int? {
  if @has_standby() { some(3 - @confirmed.riders.size + @requests.size) } else { none }
}

fn Model.proposal(self) -> Change? {
  for count in reverse 1..=(try @places()) {
    leaving = @requests[..min(count, @requests.size)]
    share = [1_000, 500, 334][@confirmed.riders.size - leaving.size + count - 1]
    able = @line.filter(it => it.1 >= share and not @confirmed.riders.has(it.0)).map(it => it.0)
    if able.size >= count { return Change { joining: able[..count], leaving, share } }
  }

  none
}

fn Model.refund(self, person: Person) -> Int {
  owes = @phase is :confirmed and @confirmed.riders.has(person)
  max(0, @held[Int(person)] - if owes { @confirmed.share else never } else { 0 })
}

fn Model.booking(self) -> Booking {
  if @phase is not :open { return @confirmed }
  for (size, share) in [(3, 334), (2, 500), (1, 1_000)] {
    able = @line.filter(it => it.1 >= share).map(it => it.0)
    if able.size >= size { return Booking { riders: able[..size], share } }
  }

  Booking {}
}

fn Model.limit(self, person: Person) -> Int? { @line.first_where(it => it.0 == person)?.1 }

fn Model.standing(self, person: Person) -> Standing {
  limit = @limit(person) else return if @released.has(person) { :released } else { :no_offer }
  share = @booking().share else return :no_group
  if @phase is not :open and not @confirmed.riders.has(person) {
    return @standing_by(person, limit)
  }

  if @booking().riders.has(person) {
    :going
  } else if limit < share {
    :priced_out
  } else {
    :waiting
  }
}

fn Model.standing_by(self, person: Person, limit: Int) -> Standing {
  places = @places() else return :stood_by
  joining = @proposal()?.joining else []
  if joining.has(person) { return :would_join }
  if joining.size == places and limit >= 334 { :waiting } else { :priced_out }
}

// Returns whether the step is accepted.
fn Model.follow(edit self, step: Step) -> Bool {
  is_open = @phase is :open
  match step {
    :offer(person, _) | :withdraw(person) if not @is_open_to(person) => return false
    // A limit below the lowest share holds no place, so whatever replaces it goes last.
    :offer(person, limit) => if @line.find_where(it => it.0 == person and it.1 >= 334) is some(at) {
      @line[at].1 = limit.amount
    } else {
      @line.retain(it => it.0 != person)
      @line.push((person, limit.amount))
    }
    :withdraw(person) | :disable(person) => if @is_open_to(person) {
      @line.retain(it => it.0 != person)
    }
    :load => {
      (@on_screen, @change_on_screen) = (@booking(), @proposal())
      @refunds_on_screen = Person.all.map(person => @refund(person))
    }
    :ask_to_leave(person) | :take_back(person)
      if not (@has_standby() and @confirmed.riders.has(person)) => return false
    :ask_to_leave(person) => if not @requests.has(person) { @requests.push(person) }
    :take_back(person) => @requests.retain(it => it != person)
    :approve => {
      change = @proposal() else return false
      if @change_on_screen != change { return false }
      @confirmed.riders =
        @confirmed.riders.filter(it => not change.leaving.has(it)) + change.joining
      @confirmed.share = change.share
      @requests.retain(it => not change.leaving.has(it))
      @line.retain(it => not change.leaving.has(it.0))
      @released.extend(change.leaving)
    }
    :tick(person) | :untick(person) if not @confirmed.riders.has(person) => return false
    :tick(person) => {
      if @on_screen.share != @confirmed.share { return false }
      if @held[Int(person)] == 0 { @held[Int(person)] = @confirmed.share else never }
    }
    :untick(person) => {
      if @refunds_on_screen[Int(person)] != @refund(person) { return false }
      @held[Int(person)] = 0
    }
    :pay_back(person) => {
      refund = @refund(person)
      if refund == 0 { return false }
      @held[Int(person)] -= refund
    }
    :confirm => {
      if not is_open or @on_screen != @booking() or @on_screen.share is none { return false }
      (@confirmed, @phase) = (@on_screen, :confirmed)
    }
    :move => return @phase is :open | :confirmed and not @has_left
    :cancel => if @phase is :open | :confirmed { @phase = :canceled } else { return false }
    :wait_for_departure => {
      @has_left = true
      if is_open { @phase = :lapsed }
    }
    :restart => {}
  }

  true
}

data Real {
  id: Text,
  gus: TestClient,
  people: List<(TestClient, Text)>,
  on_screen: Seen<Group?> = Seen.of(none),
  proposal_on_screen: Seen<Proposal?> = Seen.of(none),
  refunds_on_screen: List<Refund> = [],
  has_left: Bool = false,
  is_late: Bool = false,
}

fn Real.follow(edit self, step: Step) {
  match step {
    :offer(person, limit) => offer(@people[Int(person)].0, @id, limit.amount)
    :withdraw(person) => withdraw(@people[Int(person)].0, @id)
    :disable(person) => {
      admin = signed_in("admin")
      for is_disabled in [true, false] {
        admin.send(Server.people.set_disabled(@people[Int(person)].1, is_disabled))
      }

      @people[Int(person)].0 = signed_in(person.name)
    }
    :load => {
      detail = @gus.send(Server.board.outing(@id))
      (@on_screen, @proposal_on_screen) = (Seen.of(detail.group), Seen.of(detail.proposal))
      @refunds_on_screen = detail.refunds
    }
    :ask_to_leave(person) => ask_to_leave(@people[Int(person)].0, @id)
    :take_back(person) => take_back(@people[Int(person)].0, @id)
    :approve => @gus.send(Server.guiding.confirm_proposal(@id, @proposal_on_screen))
    :tick(person) | :untick(person) => {
      share = Seen.of(Shillings(@on_screen.value?.share else 1))
      rider_id = @people[Int(person)].1
      refund = Seen.of(@refunds_on_screen.first_where(it => it.id == rider_id)?.amount else 0)
      @gus.send(Server.payments.set_paid(rider_id, @id, step is :tick(_), share, refund))
    }
    :pay_back(person) => {
      (client, person_id) = @people[Int(person)]
      @gus.send(Server.payments.pay_back(person_id, @id, Seen.of(shown(client, @id).my_refund)))
    }
    :confirm => @gus.send(Server.guiding.confirm(@id, @on_screen))
    :move => {
      move(@gus, @id, if @is_late { "06:00" } else { "15:00" })
      @is_late = not @is_late
    }
    :cancel => cancel(@gus, @id)
    :wait_for_departure => if not replace(edit @has_left, true) {
      wait(if @is_late { 27h } else { 18h })
    }
    :restart => {
      kill()
      start([])
    }
  }
}

fn describe(change: Change) -> Text {
  (joining, leaving) =
    (change.joining.map(it => it.name).join(" "), change.leaving.map(it => it.name).join(" "))
  "{joining}{if leaving.is_empty() { "" } else { " for {leaving}" }} at {change.share}"
}

fn compare(steps: [Step]) {
  play(() => {
    gus = new_guide("gus")
    id = post(gus, "Lions", cost: 1_000, places: 3, day: 2)
    var real = Real { id, gus, people: Person.all.map(it => invited(it.name)) }, model = Model {}
    for step in steps {
      is_accepted = {
        real.follow(step)
        true
      } catch _ {
        false
      }

      expect is_accepted == model.follow(step)
      expect rider_names(gus, id) == model.booking().riders.map(it => Text(it.name))
      expect proposed(gus, id) == (model.proposal().map(change => describe(change)) else "nobody")
      for person in Person.all {
        detail = real.people[Int(person)].0.send(Server.board.outing(id))
        told = detail.listing
        expect (told.standby?.places, told.my_refund) == (model.places(), model.refund(person))
        expect detail.would_be_replaced == (model.proposal()?.leaving.has(person) == true)
        expect detail.paid_ids.size
          == Int(model.held[Int(person)] > 0 and model.confirmed.riders.has(person))
        expect (told.phase, told.standing) == (model.phase, model.standing(person))
        expect (told.share, told.my_limit) == (model.booking().share, model.limit(person))
      }
    }
  })
}

test "the server agrees with a plain model" (opening: Opening, steps: Steps) with scenarios {
  set_time_limit(5m)
  compare(opening.map(((person, limit)) => Step.offer(person, limit)) + [Step.load] + steps)
}

// Drawn steps seldom fill the vehicle and then reorder its line.
test "the server agrees with the model while a full vehicle's line changes" with scenarios {
  compare([
    :offer(:di, :too_little), :offer(:cy, :third), :offer(:bo, :whole), :offer(:ann, :half),
    :load, :offer(:di, :third), :offer(:cy, :too_little), :offer(:cy, :half), :offer(:bo, :half),
    :confirm, :disable(:cy), :restart, :offer(:cy, :whole),
    :withdraw(:bo), :load, :offer(:bo, :whole), :confirm, :disable(:ann), :wait_for_departure,
    :cancel,
  ])
}

// Nor do they often untick someone whose refund has changed since the screen was loaded.
test "the server agrees with the model while a refund changes" with scenarios {
  compare([
    :offer(:ann, :whole), :load, :confirm, :load, :tick(:ann), :offer(:bo, :half), :load, :approve,
    :untick(:ann), :load, :pay_back(:ann), :untick(:ann), :load, :cancel, :untick(:ann), :load,
    :untick(:ann),
  ])
}

// Drawn steps seldom reach a proposal either, so each round of these ends by confirming any that
// there is. Ann starts alone, or with Bo.
data Round { offers: Opening, leaver: Person, payer: Person, other: Step }
type Rounds = List<Round> where it.size <= 3

test "the server agrees with the model while a confirmed group changes" (
  is_alone: Bool,
  rounds: Rounds,
) with scenarios {
  set_time_limit(5m)
  var steps: List<Step> = [
    :offer(:ann, :whole),
    :offer(:bo, if is_alone { :third } else { :half }),
    :load,
    :confirm,
  ]
  for round in rounds {
    steps.extend([:load, :tick(round.payer), :ask_to_leave(round.leaver)])
    steps.extend(round.offers.map(((person, limit)) => Step.offer(person, limit)))
    steps.extend([:load, round.other, :approve])
  }

  compare(steps + [Step.cancel])
}
