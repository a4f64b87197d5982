// What a guide says about an outing when they post it. A form shows the message after each `where`.
import time
import ./money { Shillings }

pub type Places = Int where 1 <= it <= 30, "Enter from 1 to 30 places."

// What an offer is made on. The day and the time are in East Africa Time.
pub data Terms { day: time.Date, leaves_at: time.TimeOfDay, cost: Shillings, places: Places }

pub type Title = Text
  where not it.is_blank() and it.char_count() <= 80, "Enter a title of up to 80 characters."

pub type MeetingPoint = Text
  where not it.is_blank() and it.char_count() <= 120, "Say where to meet, in up to 120 characters."

pub type Notes = Text where it.char_count() <= 2_000, "Keep the notes to 2,000 characters."

pub table Subject | label: Str {
  plains_game     | "Plains game"
  big_cats        | "Big cats"
  elephants       | "Elephants"
  birds           | "Birds"
  night_sky       | "Night sky"
}

pub data Description {
  title: Title,
  subject: Subject = :plains_game,
  meeting_point: MeetingPoint,
  notes: Notes = "",
}

pub data Plan { description: Description, terms: Terms }

pub type Reason = Text
  where not it.is_blank() and it.char_count() <= 300, "Say why, in up to 300 characters."

// East Africa has no daylight saving time.
const ahead_of_utc = 3h

pub fn Terms.departure(self) -> Moment { @day.at(@leaves_at) - ahead_of_utc }

// Whether these differ in no more than their time, which is all that can change under an offer.
pub fn Terms.differs_only_in_time(self, other: Terms) -> Bool {
  claim result == (@day == other.day and @cost == other.cost and @places == other.places)

  self == Terms { ..other, leaves_at: @leaves_at }
}

// Outings have no end time, so two clash if they leave less than this far apart.
pub const least_gap = 3h
pub const least_gap_text = "3 hours"

pub fn Terms.clashes_with(self, other: Terms) -> Bool {
  (@departure() - other.departure()).abs() < least_gap
}

pub fn today(now: Moment) -> time.Date { time.date(now + ahead_of_utc) }

test "a day in East Africa begins three hours before UTC's" {
  midnight = time.parse("2027-03-05T21:00:00Z") else never
  dawn = time.TimeOfDay.of(6, 0, 0) else never
  expect "{today(midnight - 1ms)} {today(midnight)}" == "2027-03-05 2027-03-06"
  terms = Terms { day: today(midnight), leaves_at: dawn, cost: 1, places: 1 }
  expect terms.departure() == midnight + 6h
}
