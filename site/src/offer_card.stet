// A photographer's side of an outing: where they stand, and the form for their limit.
import calls
import editing { Draft }
import icons { Icon }
import locale
import widgets/dialog
import widgets/toasts
import ../../share/money { currency, share_of, Shillings, shillings }
import ../../share/plan { least_gap_text, Terms }
import ../../src/board { Detail, Listing }
import ../../src/offers
import ./leaving { Leaving }
import ./verdict { verdict }
import ./wording

pub view OfferCard(detail: Detail) {
  live listing = detail.listing
  live may_offer =
    @listing.phase is :open or (@listing.standby is not none and @listing.standing is not :going)
  live has_clash = not detail.clashing.is_empty()
  live told = verdict(@listing, has_paid: not detail.paid_ids.is_empty(), has_clash: @has_clash)

  <section class="card stack" aria-label="Your place">
    <div
      class="verdict"
      class.good={@listing.standing is :going | :would_join and @listing.phase is not :canceled}
      role="status"
    >
      <h2>{@told.headline}</h2>
      <p>{@told.detail}</p>
    </div>
    if @listing.my_refund > 0 {
      <p class="alert refund">
        "You're due a refund of {shillings(@listing.my_refund)} from {@listing.guide}."
      </p>
    }
    if @has_clash {
      <Clash detail={detail}/>
    } else if @may_offer {
      if not detail.same_day.is_empty() {
        <p class="alert warning">
          "You've also offered on {locale.list(detail.same_day.map(title => "“{title}”"))} that day or night. Outings clash if they leave less than {least_gap_text} apart, and being booked on one withdraws your offers on those that clash with it."
        </p>
      }
      <OfferForm listing={@listing}/>
    } else if @listing.phase is :confirmed and not detail.riders.is_empty() {
      <p class="companions">
        <strong>"In the vehicle: "</strong> {locale.list(detail.riders.map(rider => rider.name))}
      </p>
      if @listing.standby is not none { <Leaving detail={detail}/> }
    }
  </section>
}

// Takes the form's place.
view Clash(detail: Detail) {
  for booking in detail.clashing {
    <p class="alert warning">
      <span>
        "You're booked on " <a href="/outings/{booking.id}">{booking.title}</a>
        " ({wording.short_when(booking.terms)}), which leaves less than {least_gap_text} before or after this outing."
      </span>
    </p>
  }

  // An earlier release may have saved an offer that clashes, which is left alone.
  if detail.listing.my_limit is some(limit) {
    <p>"Your offer of {shillings(limit)} still stands, so you could be booked on both."</p>
    <div class="row"><WithdrawButton listing={detail.listing}/></div>
  }
}

view OfferForm(listing: Listing) {
  var draft = Draft.of(listing.my_limit)
  live terms = calls.deciding_on(listing.terms)

  // A limit isn't kept on the device, which may be a lodge's shared computer.
  <form
    edits={edit @draft}
    key={listing.id}
    data-never-store=""
    on.submit={
      await Server.offers.set_limit(listing.id, @terms.seen, form)
      toasts.show("Your limit is saved.", kind: :success)
    }
  >
    <div>
      <label>
        "The most you'd pay"
        <span class="input">
          <span aria-hidden="true">{currency}</span>
          <input
            aria-label="The most you'd pay"
            inputmode="numeric"
            autocomplete="off"
            required
            value={edit @draft}
          />
        </span>
        if @draft.value() is some(limit) {
          <small class="reach">{reach(listing.terms, limit)}</small>
        }
      </label>
    </div>
    <div class="row">
      <button class="primary">
        if listing.my_limit is none { "Make my offer" } else { "Change my limit" }
      </button>
      if listing.my_limit is not none { <WithdrawButton listing={listing}/> }
    </div>
    <small class="muted row">
      <Icon name={icons.lock}/>"Only you are shown your limit."
    </small>
  </form>
}

// Says how many would have to go for the share to be within `limit`.
fn reach(terms: Terms, limit: Shillings) -> Text {
  needed = terms.cost.ceil_div(limit)
  if needed == 1 { return "That's enough even if you go alone." }
  if needed < terms.places { return "That's enough if {needed} or more go." }
  if needed == terms.places { return "That's enough only if all {needed} go." }
  "That's too little, as the lowest share is {shillings(share_of(terms.cost, terms.places))}. It holds no place in line, so if you raise it later, you'll join the end."
}

view WithdrawButton(listing: Listing) {
  live decision = calls.deciding_on(listing.my_limit)

  <button
    type="button"
    class="ghost"
    on.click={
      is_sure = await dialog.confirm(
        "Withdraw your offer?",
        detail: "If you offer again, you'll be behind everyone who is in line by then.",
        accept: "Withdraw my offer",
        decline: "Keep it",
        is_destructive: true,
      )
      if is_sure { await Server.offers.withdraw(listing.id, @decision.seen) }
    }
  >
    "Withdraw"
  </button>
}
