// Phrases that several screens share.
import locale
import ../../share/plan { Terms }
import ../../src/board { Listing }

// As in "Sat, Mar 6, 2027 · 6:00 AM".
pub fn short_when(terms: Terms) -> Text { "{short_day(terms)} · {locale.time(terms.leaves_at)}" }

pub fn short_day(terms: Terms) -> Text {
  "{locale.date(terms.day, :short_weekday)}, {locale.date(terms.day, :medium)}"
}

pub fn headcount(listing: Listing) -> Text {
  if listing.group_size == 0 { return "No group yet" }
  verb = if listing.phase is :open { "would go" } else { "confirmed" }
  "{listing.group_size} of {listing.terms.places} {verb}"
}

pub fn vacancies(places: Int) -> Text {
  if places == 0 {
    "No places to be had"
  } else {
    "{places.with_noun("place", "places")} to be had"
  }
}
