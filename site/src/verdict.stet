// Tells a photographer whether they would go, at what price, and what they can do about it.
import ../../share/money { share_of, shillings }
import ../../src/board { Listing }

pub data Verdict { headline: Text, detail: Text }

pub fn verdict(listing: Listing, has_paid: Bool, has_clash: Bool) -> Verdict {
  // Just those in the group are told that they'd go or are booked, and for the share that was sent.
  spec is_going = listing.standing is :going
  claim result.headline.starts_with("You'd go") == (is_going and listing.phase is :open)
  claim result.headline.starts_with("You're booked") == (is_going and listing.phase is :confirmed)
  claim if is_going and listing.phase is :open | :confirmed and listing.share is some(share) {
    result.headline.ends_with(", for {shillings(share)}")
  }

  // The others are given the right reason.
  claim (result.headline == "You wouldn't go, as the vehicle is full")
    == (listing.phase is :open and listing.standing is :waiting)
  claim (result.headline == "You wouldn't go at this price")
    == (listing.phase is :open and listing.standing is :priced_out)

  match listing.phase {
    :open => while_open(listing, has_clash)
    :confirmed => once_confirmed(listing, has_paid)
    :canceled => Verdict { headline: "This outing was canceled", detail: "Nobody goes." }
    :lapsed => Verdict { headline: "This outing didn't go", detail: "It wasn't confirmed in time." }
  }
}

fn while_open(listing: Listing, has_clash: Bool) -> Verdict {
  share = share_text(listing)
  advice = if has_clash {
    "You can't offer while you have a booking that clashes."
  } else {
    way_in(listing)
  }

  match listing.standing {
    :no_offer | :guiding => Verdict {
      headline: if has_clash { "This clashes with your booking" } else { "Want to go?" },
      detail: advice,
    }
    :going => Verdict {
      headline: "You'd go, for {share}",
      detail: "That can change until {listing.guide} confirms. You'll never be booked above your limit.",
    }
    :waiting => Verdict {
      headline: "You wouldn't go, as the vehicle is full",
      detail: "You can afford the share of {share}, but earlier offers come first. You're in line if one drops out.",
    }
    :priced_out => Verdict {
      headline: "You wouldn't go at this price",
      detail: "{share} is over your limit. {advice}",
    }
    :no_group | :would_join | :released | :stood_by => Verdict {
      headline: "Nobody would go yet",
      detail: "No group can cover the cost so far. More offers, or higher limits, can change that.",
    }
  }
}

fn once_confirmed(listing: Listing, has_paid: Bool) -> Verdict {
  match listing.standing {
    :going => Verdict {
      headline: "You're booked, for {share_text(listing)}",
      detail: if has_paid {
        "{listing.guide} has marked your share as paid."
      } else {
        "That price is final. Pay it to {listing.guide}."
      },
    }
    :no_offer | :guiding => Verdict {
      headline: "Offers have closed",
      detail: "{listing.guide} has confirmed the group.",
    }
    :would_join | :released | :stood_by => Verdict {
      headline: "You aren't going",
      detail: "You owe nothing.",
    }
    :waiting => Verdict {
      headline: "You aren't going",
      detail: "Earlier offers filled the vehicle. You owe nothing.",
    }
    :priced_out | :no_group => Verdict {
      headline: "You aren't going",
      detail: "The share was over your limit. You owe nothing.",
    }
  }
}

// This uses only the group's size, so it tells nothing more about anyone's limit. grouping.tests
// and offer_screen.tests check that the offer it suggests does what it says.
fn way_in(listing: Listing) -> Text {
  (cost, places, size) = (listing.terms.cost, listing.terms.places, listing.group_size)
  lowest = shillings(share_of(cost, places))
  if size == 0 {
    return "There's no group yet. With a full vehicle, the share would be {lowest}."
  }

  // Whoever a full vehicle prices out holds no place, so they would go last, like a newcomer.
  if size == places {
    return "The vehicle is full. With a limit of {lowest} or more, you'd be in line for a place."
  }

  "With a limit of {shillings(share_of(cost, size + 1))} or more, you'd be in the group."
}

fn share_text(listing: Listing) -> Text { listing.share.map(share => shillings(share)) else "" }
