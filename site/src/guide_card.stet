// The guide's side of an outing: who would go, and the button that confirms them.
import locale
import ../../share/money { shillings }
import ../../src/board { Detail }
import ../../src/guiding
import ./confirming { confirming }
import ./riders { Riders }

pub view GuideCard(detail: Detail) {
  <section class="card stack" aria-label="Your group">
    <div class="verdict" class.good={detail.listing.phase is :confirmed} role="status">
      <h2>{headline(detail)}</h2>
      <p>{explanation(detail)}</p>
    </div>
    if not detail.riders.is_empty() { <Riders detail={detail}/> }
    if detail.listing.phase is :open { <ConfirmButton detail={detail}/> }
  </section>
}

fn headline(detail: Detail) -> Text {
  (listing, share) = (detail.listing, shillings(detail.listing.share else 0))
  match listing.phase {
    :open if listing.group_size == 0 => "No group yet"
    :open => "{listing.group_size} would go, at {share} each"
    :confirmed => "{listing.group_size} booked, at {share} each"
    :canceled => "This outing was canceled"
    :lapsed => "This outing didn't go"
  }
}

fn explanation(detail: Detail) -> Text {
  listing = detail.listing
  if listing.phase is :canceled { return "Nobody goes." }
  if listing.phase is :lapsed { return "It wasn't confirmed in time." }
  share = listing.share else return "You can confirm as soon as some group can cover the cost."
  (total, cost) = (share * listing.group_size, listing.terms.cost)
  if total == cost {
    return "That makes {shillings(total)}, which is exactly the cost."
  }

  "That makes {shillings(total)}, which is {shillings(total - cost)} over the cost from rounding up."
}

// This is drawn even while there's no group, so that any change since the screen was loaded stops
// the next press. The server also compares the group, for a change that hasn't reached the screen.
view ConfirmButton(detail: Detail) {
  live decision = confirming(detail.group)

  fn confirm() {
    group = detail.group else return
    names = locale.list(detail.riders.map(rider => rider.name))
    await @decision.ask_and_send(
      group,
      "Book {group.riders.size.with_noun("place", "places")} at {shillings(group.share)} each?",
      "{names} will go. Their share can then only fall, and any other offers stay on standby.",
      seen => await Server.guiding.confirm(detail.listing.id, seen),
    )
  }

  <button class="primary" disabled={detail.group is none} on.click={await confirm()}>
    "Confirm the outing"
  </button>
  <small class="muted">"You can confirm until it's due to leave."</small>
}
