// Tells a photographer whether they would go, at what price, and what they can do about it.
import ../../share/money { share_of, shillings }
import ../../src/board { Listing, Standby }

pub data Verdict { headline: Text, detail: Text }

pub fn verdict(listing: Listing, has_paid: Bool, has_clash: Bool) -> Verdict {
  // Just those in the group are told that they'd go or are booked, and for the share that was sent.
  spec is_going = listing.standing is :going
  spec is_standby = listing.phase is :confirmed and listing.standby is not none
  claim result.headline.starts_with("You'd go")
    == ((is_going and listing.phase is :open) or (is_standby and listing.standing is :would_join))
  claim result.headline.starts_with("You're booked") == (is_going and listing.phase is :confirmed)
  claim if is_going and listing.phase is :open | :confirmed and listing.share is some(share) {
    result.headline.ends_with(", for {shillings(share)}")
  }

  claim if is_standby
      and listing.standing is :would_join
      and listing.standby?.share is some(share) {
    result.headline.ends_with(", for {shillings(share)}")
  }

  // The others are given the right reason.
  claim (result.headline == "You wouldn't go, as the vehicle is full")
    == ((listing.phase is :open or is_standby) and listing.standing is :waiting)
  claim (result.headline == "You wouldn't go at this price")
    == ((listing.phase is :open or is_standby) and listing.standing is :priced_out)

  match listing.phase {
    :open => while_open(listing, has_clash)
    :confirmed if listing.standby is some(standby) and listing.standing is not :going =>
      on_standby(listing, standby, has_clash)
    :confirmed => once_confirmed(listing, has_paid)
    :canceled => Verdict { headline: "This outing was canceled", detail: "Nobody goes." }
    :lapsed => Verdict { headline: "This outing didn't go", detail: "It wasn't confirmed in time." }
  }
}

fn while_open(listing: Listing, has_clash: Bool) -> Verdict {
  share = share_text(listing)
  advice = if has_clash { Text(cannot_offer) } else { way_in(listing) }
  match listing.standing {
    :no_offer | :guiding => invitation(advice, has_clash)
    :going => Verdict {
      headline: "You'd go, for {share}",
      detail: "That can change until {listing.guide} confirms. You'll never be booked above your limit.",
    }
    :waiting => Verdict {
      headline: "You wouldn't go, as the vehicle is full",
      detail: "You can afford the share of {share}, but earlier offers come first. You're in line if one drops out.",
    }
    :priced_out => Verdict {
      headline: "You wouldn't go at this price",
      detail: "{share} is over your limit. {advice}",
    }
    else => Verdict {
      headline: "Nobody would go yet",
      detail: "No group can cover the cost so far. More offers, or higher limits, can change that.",
    }
  }
}

const cannot_offer = "You can't offer while you have a booking that clashes."

fn invitation(advice: Text, has_clash: Bool) -> Verdict {
  Verdict {
    headline: if has_clash { "This clashes with your booking" } else { "Want to go?" },
    detail: advice,
  }
}

fn on_standby(listing: Listing, standby: Standby, has_clash: Bool) -> Verdict {
  advice = if has_clash { Text(cannot_offer) } else { way_to_join(listing, standby) }
  match listing.standing {
    :would_join => Verdict {
      headline: "You'd go, for {standby.share.map(share => shillings(share)) else ""}",
      detail: "You're on standby, and that can change until {listing.guide} confirms you. You'll never be booked above your limit.",
    }
    :waiting => Verdict {
      headline: "You wouldn't go, as the vehicle is full",
      detail: "You're on standby. You can afford the share of {shillings(standby.entry_share)}, and you're in line for a place.",
    }
    :priced_out => Verdict {
      headline: "You wouldn't go at this price",
      detail: "You're on standby, but {shillings(standby.entry_share)} is over your limit. {advice}",
    }
    :released => Verdict {
      headline: "Your place has been taken",
      detail: "You owe nothing. {advice}",
    }
    else => invitation(advice, has_clash)
  }
}

fn once_confirmed(listing: Listing, has_paid: Bool) -> Verdict {
  match listing.standing {
    :going => Verdict {
      headline: "You're booked, for {share_text(listing)}",
      detail: if has_paid {
        "{listing.guide} has marked your share as paid."
      } else if listing.standby is not none {
        "That price can fall, but never rise. Pay it to {listing.guide}."
      } else {
        "That price is final. Pay it to {listing.guide}."
      },
    }
    :no_offer | :guiding => Verdict {
      headline: "Offers have closed",
      detail: "{listing.guide} has confirmed the group.",
    }
    :released => Verdict { headline: "Your place has been taken", detail: "You owe nothing." }
    :would_join | :stood_by => Verdict {
      headline: "You aren't going",
      detail: "Standby closed before you had a place. You owe nothing.",
    }
    :waiting => Verdict {
      headline: "You aren't going",
      detail: "Earlier offers filled the vehicle. You owe nothing.",
    }
    :priced_out | :no_group => Verdict {
      headline: "You aren't going",
      detail: "The share was over your limit. You owe nothing.",
    }
  }
}

// This uses only the group's size, so it tells nothing more about anyone's limit. grouping.tests
// and offer_screen.tests check that the offer it suggests does what it says.
fn way_in(listing: Listing) -> Text {
  (cost, places, size) = (listing.terms.cost, listing.terms.places, listing.group_size)
  lowest = shillings(share_of(cost, places))
  if size == 0 {
    return "There's no group yet. With a full vehicle, the share would be {lowest}."
  }

  // Whoever a full vehicle prices out holds no place, so they would go last, like a newcomer.
  if size == places {
    return "The vehicle is full. With a limit of {lowest} or more, you'd be in line for a place."
  }

  "With a limit of {shillings(share_of(cost, size + 1))} or more, you'd be in the group."
}

// The same, once it's confirmed.
fn way_to_join(listing: Listing, standby: Standby) -> Text {
  limit = shillings(standby.entry_share)
  if standby.joining < standby.places {
    return "With a limit of {limit} or more, you'd go if {listing.guide} confirms you."
  }

  reason = if standby.places == 0 {
    "The vehicle is full."
  } else {
    "Others would take every place."
  }

  "{reason} With a limit of {limit} or more, you'd be in line for a place."
}

fn share_text(listing: Listing) -> Text { listing.share.map(share => shillings(share)) else "" }
