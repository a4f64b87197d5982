// Plays drawn steps on the real server and on a plain model that's written from the spec. This
// covers what joins the proved parts: who the caller is, what's sent, the clock and a restart.
import calls { Seen }
import server/scenarios { TestClient, kill, start, wait }
import ./account { signed_in }
import ./board { Phase, Standing }
import ./grouping { Group }
import ./guiding
import ./helpers { cancel, new_guide, offer, post, rider_names, shown, withdraw }
import ./main { play }
import ./people { invited }

type Person = ann | bo | cy | di

// The outing costs 1,000 and has three places, so these are on either side of each share.
table Limit   | amount: Int {
  too_little  | 333
  third       | 334
  under_half  | 499
  half        | 500
  under_whole | 999
  whole       | 1_000
}

type Step =
  | offer(Person, Limit)
  | withdraw(Person)
  | disable(Person)  // and let back in
  | load             // The guide loads their screen.
  | confirm          // from the screen that they loaded last
  | cancel
  | wait_for_departure
  | restart

type Steps = List<Step> where it.size <= 10
type Opening = List<(Person, Limit)> where it.size <= 6

data Booking { riders: List<Person> = [], share: Int? = none }

data Model {
  line: List<(Person, Int)> = [],  // earliest first
  phase: Phase = :open,
  on_screen: Booking = Booking {},
  confirmed: Booking = Booking {},
  has_left: Bool = false,
}

fn Model.is_open_to(self, person: Person) -> Bool {
  @phase is :open | :confirmed and not @has_left and not @confirmed.riders.has(person)
}

fn Model.booking(self) -> Booking {
  if @phase is not :open { return @confirmed }
  for (size, share) in [(3, 334), (2, 500), (1, 1_000)] {
    able = @line.filter(it => it.1 >= share).map(it => it.0)
    if able.size >= size { return Booking { riders: able[..size], share } }
  }

  Booking {}
}

fn Model.limit(self, person: Person) -> Int? { @line.first_where(it => it.0 == person)?.1 }

fn Model.standing(self, person: Person) -> Standing {
  limit = @limit(person) else return :no_offer
  share = @booking().share else return :no_group
  if @phase is not :open and not @confirmed.riders.has(person) { return @standing_by(person) }

  if @booking().riders.has(person) {
    :going
  } else if limit < share {
    :priced_out
  } else {
    :waiting
  }
}

// Nobody asks to leave here, so newcomers only fill empty windows.
fn Model.standing_by(self, person: Person) -> Standing {
  if not @is_open_to(person) { return :stood_by }
  for (size, share) in [(3, 334), (2, 500)] {
    able = @line.filter(it => it.1 >= share and not @confirmed.riders.has(it.0)).map(it => it.0)
    wanted = size - @confirmed.riders.size
    if able.size >= wanted >= 0 and able.has(person) {
      return if able[..wanted].has(person) { :would_join } else { :waiting }
    }
  }

  :priced_out
}

// Returns whether the step is accepted.
fn Model.follow(edit self, step: Step) -> Bool {
  is_open = @phase is :open
  match step {
    :offer(person, _) | :withdraw(person) if not @is_open_to(person) => return false
    // A limit below the lowest share holds no place, so whatever replaces it goes last.
    :offer(person, limit) => if @line.find_where(it => it.0 == person and it.1 >= 334) is some(at) {
      @line[at].1 = limit.amount
    } else {
      @line.retain(it => it.0 != person)
      @line.push((person, limit.amount))
    }
    :withdraw(person) | :disable(person) => if @is_open_to(person) {
      @line.retain(it => it.0 != person)
    }
    :load => @on_screen = @booking()
    :confirm => {
      if not is_open or @on_screen != @booking() or @on_screen.share is none { return false }
      (@confirmed, @phase) = (@on_screen, :confirmed)
    }
    :cancel => if @phase is :open | :confirmed { @phase = :canceled } else { return false }
    :wait_for_departure => {
      @has_left = true
      if is_open { @phase = :lapsed }
    }
    :restart => {}
  }

  true
}

data Real {
  id: Text,
  gus: TestClient,
  people: List<(TestClient, Text)>,
  on_screen: Seen<Group?> = Seen.of(none),
  has_left: Bool = false,
}

fn Real.follow(edit self, step: Step) {
  match step {
    :offer(person, limit) => offer(@people[Int(person)].0, @id, limit.amount)
    :withdraw(person) => withdraw(@people[Int(person)].0, @id)
    :disable(person) => {
      admin = signed_in("admin")
      for is_disabled in [true, false] {
        admin.send(Server.people.set_disabled(@people[Int(person)].1, is_disabled))
      }

      @people[Int(person)].0 = signed_in(person.name)
    }
    :load => @on_screen = Seen.of(@gus.send(Server.board.outing(@id)).group)
    :confirm => @gus.send(Server.guiding.confirm(@id, @on_screen))
    :cancel => cancel(@gus, @id)
    :wait_for_departure => if not replace(edit @has_left, true) { wait(18h) }
    :restart => {
      kill()
      start([])
    }
  }
}

fn compare(steps: [Step]) {
  play(() => {
    gus = new_guide("gus")
    id = post(gus, "Lions", cost: 1_000, places: 3, day: 2)
    var real = Real { id, gus, people: Person.all.map(it => invited(it.name)) }, model = Model {}
    for step in steps {
      is_accepted = {
        real.follow(step)
        true
      } catch _ {
        false
      }

      expect is_accepted == model.follow(step)
      expect rider_names(gus, id) == model.booking().riders.map(it => Text(it.name))
      for person in Person.all {
        told = shown(real.people[Int(person)].0, id)
        expect (told.phase, told.standing) == (model.phase, model.standing(person))
        expect (told.share, told.my_limit) == (model.booking().share, model.limit(person))
      }
    }
  })
}

test "the server agrees with a plain model" (opening: Opening, steps: Steps) with scenarios {
  set_time_limit(5m)
  compare(opening.map(((person, limit)) => Step.offer(person, limit)) + [Step.load] + steps)
}

// Drawn steps seldom fill the vehicle and then reorder its line.
test "the server agrees with the model while a full vehicle's line changes" with scenarios {
  compare([
    :offer(:di, :too_little), :offer(:cy, :third), :offer(:bo, :whole), :offer(:ann, :half),
    :load, :offer(:di, :third), :offer(:cy, :too_little), :offer(:cy, :half), :offer(:bo, :half),
    :confirm, :disable(:cy), :restart, :offer(:cy, :whole),
    :withdraw(:bo), :load, :offer(:bo, :whole), :confirm, :disable(:ann), :wait_for_departure,
    :cancel,
  ])
}
