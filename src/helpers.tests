// What the scenes share. A scene starts on Monday 2027-03-01, just after noon in East Africa.
import time
import server/scenarios { TestClient }
import ../share/plan { Description, Plan, Terms }
import ./people { invited }
import ./guiding

pub fn new_guide(name: Str) -> TestClient { invited(name, :guide).0 }

// An outing that leaves at six in the morning, on that day of March 2027.
pub fn plan_for(title: Str, cost: Int = 24_000, places: Int = 4, day: Int = 6) -> Plan {
  Plan {
    description: Description { title, meeting_point: "Talek Gate" },
    terms: Terms {
      day: time.Date.of(2027, 3, day) else never,
      leaves_at: time.TimeOfDay.of(6, 0, 0) else never,
      cost,
      places,
    },
  }
}

// Returns the outing's id.
pub fn post(
  guide: TestClient,
  title: Str,
  cost: Int = 24_000,
  places: Int = 4,
  day: Int = 6,
) -> Text {
  guide.send(Server.guiding.post(plan_for(title, cost, places, day)))
}
