// A word or two on where someone stands with an outing.
import ../../src/board { Listing, Phase, Standing }

// The first row that matches gives the words and their tone.
table status(phase: Phase, standing: Standing) -> (Str, Literal) {
  :canceled  | _                     => ("Canceled", "danger")
  :lapsed    | _                     => ("Didn't go", "")
  :confirmed | :going                => ("You're booked", "success")
  :confirmed | :guiding or :no_offer => ("Confirmed", "")
  :confirmed | _                     => ("Confirmed without you", "")
  :open      | :guiding              => ("You're the guide", "primary")
  :open      | :no_offer             => ("Taking offers", "")
  :open      | :going                => ("You'd go", "success")
  :open      | :waiting              => ("You're in line", "warning")
  :open      | :priced_out           => ("Over your limit", "warning")
  :open      | _                     => ("You've offered", "primary")
}

claim every phase: Phase {
  every standing: Standing {
    (status(phase, standing).0 == "You'd go") == (phase is :open and standing is :going)
      and (status(phase, standing).0 == "You're booked")
        == (phase is :confirmed and standing is :going)
  }
}

pub view StatusBadge(listing: Listing) {
  (words, tone) = status(listing.phase, listing.standing)

  <span class="badge {tone}">{words}</span>
}
