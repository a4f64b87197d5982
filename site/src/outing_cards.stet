// Outings as a grid of cards, each of which links to its own screen.
import ../../share/money { share_of, shillings }
import ../../src/board { Listing }
import ./scene { Scene }
import ./status_badge { StatusBadge }
import ./wording

pub view OutingCards(listings: List<Listing>) {
  <ul class="outings">
    for listing in listings { <OutingCard listing={listing}/> }
  </ul>
}

view OutingCard(listing: Listing) {
  live is_off = listing.phase is :canceled | :lapsed

  <li class="card" class.off={@is_off}>
    <Scene subject={listing.description.subject} class="picture"/>
    <div class="body">
      <h3><a href="/outings/{listing.id}">{listing.description.title}</a></h3>
      <p class="muted when">{wording.short_when(listing.terms)}</p>
      <p class="muted">"With {listing.guide}"</p>
      if not @is_off { <Places listing={listing}/> }
      if listing.standby is some(standby) {
        <p class="vacancies" class.muted={standby.places == 0}>
          {wording.vacancies(standby.places)}
        </p>
      }
      if listing.my_refund > 0 {
        <p class="refund">"You're due a refund of {shillings(listing.my_refund)}"</p>
      }
      <footer>
        if not @is_off { <Price listing={listing}/> }
        <StatusBadge listing={listing}/>
      </footer>
    </div>
  </li>
}

view Places(listing: Listing) {
  <div class="places">
    <span class="windows" aria-hidden="true">
      for place in 0..listing.terms.places { <i class.taken={place < listing.group_size}></i> }
    </span>
    <span class="muted headcount">{wording.headcount(listing)}</span>
  </div>
}

view Price(listing: Listing) {
  <p class="price">
    if listing.share is some(share) {
      <strong>{shillings(share)}</strong>
      " each"
    } else {
      "From "
      <strong>{shillings(share_of(listing.terms.cost, listing.terms.places))}</strong>
    }
  </p>
}
