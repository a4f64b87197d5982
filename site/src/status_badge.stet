// A word or two on where someone stands with an outing.
import ../../src/board { Listing, Phase, Standing }

// Whether a confirmed outing's group can still change, and whether there's a proposal to change it.
type Change = closed | possible | proposed

// The first row that matches gives the words and their tone.
table status(phase: Phase, standing: Standing, change: Change) -> (Str, Literal) {
  :canceled  | _                     | _         => ("Canceled", "danger")
  :lapsed    | _                     | _         => ("Didn't go", "")
  :confirmed | :going                | _         => ("You're booked", "success")
  :confirmed | :would_join           | _         => ("You'd go", "success")
  :confirmed | :released             | _         => ("Your place was taken", "")
  :confirmed | :guiding              | :proposed => ("Change to confirm", "warning")
  :confirmed | :guiding or :no_offer | _         => ("Confirmed", "")
  :confirmed | _                     | :closed   => ("Confirmed without you", "")
  :confirmed | _                     | _         => ("You're on standby", "warning")
  :open      | :guiding              | _         => ("You're the guide", "primary")
  :open      | :no_offer             | _         => ("Taking offers", "")
  :open      | :going                | _         => ("You'd go", "success")
  :open      | :waiting              | _         => ("You're in line", "warning")
  :open      | :priced_out           | _         => ("Over your limit", "warning")
  :open      | _                     | _         => ("You've offered", "primary")
}

claim every phase: Phase {
  every standing: Standing {
    every change: Change {
      words = status(phase, standing, change).0
      (words == "You'd go") == ((phase, standing) is (:open, :going) | (:confirmed, :would_join))
        and (words == "You're booked") == (phase is :confirmed and standing is :going)
    }
  }
}

pub view StatusBadge(listing: Listing) {
  change: Change = match listing.standby {
    none => :closed
    some(standby) => if standby.joining == 0 { :possible } else { :proposed }
  }

  (words, tone) = status(listing.phase, listing.standing, change)

  <span class="badge {tone}">{words}</span>
}
