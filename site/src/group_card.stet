// How an outing's group stands, and what each size of group would pay.
import ../../share/money { share_of, shillings }
import ../../src/board { Listing }
import ./vehicle { Vehicle }
import ./wording

pub view GroupCard(listing: Listing) {
  live is_open = listing.phase is :open

  <section class="card stack" aria-label="The group">
    <h2>
      if @is_open { "If it were confirmed now" } else { "The confirmed group" }
    </h2>
    <Vehicle
      places={listing.terms.places}
      taken={listing.group_size}
      has_me={listing.standing is :going}
      label={wording.headcount(listing)}
    />
    <dl class="figures">
      <div><dt>"Going"</dt><dd>"{listing.group_size} of {listing.terms.places}"</dd></div>
      <div>
        <dt>"Each pays"</dt><dd>{listing.share.map(share => shillings(share)) else "–"}</dd>
      </div>
      if listing.standby is some(standby) {
        <div><dt>"Places to be had"</dt><dd>"{standby.places}"</dd></div>
      }
      <div><dt>"Offers"</dt><dd>"{listing.offer_count}"</dd></div>
    </dl>
  </section>
}

pub view ShareLadder(listing: Listing) {
  <section class="card stack" aria-label="Shares">
    <hgroup>
      <h2>"The more who go, the less it costs"</h2>
      <p>
        "{shillings(listing.terms.cost)} is split equally, and rounded up to whole shillings."
        if listing.my_limit is not none { " Shares over your limit are struck out." }
      </p>
    </hgroup>
    <ol class="ladder">
      for size in 1..=listing.terms.places {
        share = share_of(listing.terms.cost, size)
        <li aria-current={if size == listing.group_size { "true" }}>
          <small>
            if size == 1 { "Alone" } else { "If {size} go" }
          </small>
          if listing.my_limit is some(limit) and share > limit {
            <s>{shillings(share)}</s>
          } else {
            <b>{shillings(share)}</b>
          }
        </li>
      }
    </ol>
  </section>
}
