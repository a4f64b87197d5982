// One outing. Everyone sees the same plan and group, beside a card that's just for them.
import icons { Icon }
import locale
import ../../src/board { Detail, Listing }
import ./cancel_button { CancelButton }
import ./group_card { GroupCard, ShareLadder }
import ./guide_card { GuideCard }
import ./layout { Shell }
import ./offer_card { OfferCard }
import ./proposal_card { ProposalCard }
import ./scene { Scene }

view OutingScreen(id: Text) at "/outings/{id}" in Shell {
  live detail = await Server.board.outing(id)
  live listing = @detail.listing
  live has_group = @listing.phase is :open | :confirmed

  <title>{@listing.description.title}</title>
  <Heading listing={@listing}/>
  <div class="outing" class.has-group={@has_group}>
    <div class="stack personal">
      if @detail.cancellation is some(reason) {
        <p class="alert danger">"Canceled: {reason}"</p>
      }
      if @listing.standing is :guiding {
        // The style sheet puts an idle card below the riders. Drawing it in two places would have
        // it forget which proposal the screen was loaded with.
        if @listing.standby is not none {
          <div class.idle={@detail.proposal is none}><ProposalCard detail={@detail}/></div>
        }
        <GuideCard detail={@detail}/>
      } else {
        <OfferCard detail={@detail}/>
      }
      <Actions detail={@detail}/>
    </div>
    <div class="stack common">
      if @has_group { <GroupCard listing={@listing}/> }
      if @listing.phase is :open { <ShareLadder listing={@listing}/> }
      if not @listing.description.notes.is_blank() {
        <section class="card stack">
          <h2>"From {@listing.guide}"</h2>
          <p class="notes">{@listing.description.notes}</p>
        </section>
      }
    </div>
  </div>
}

view Heading(listing: Listing) {
  <div class="heading">
    <Scene subject={listing.description.subject} class="banner"/>
    <h1>{listing.description.title}</h1>
    <ul class="facts">
      <li><Icon name={icons.calendar}/>{locale.date(listing.terms.day, :full)}</li>
      <li><Icon name={icons.clock}/>"Leaves at {locale.time(listing.terms.leaves_at)} EAT"</li>
      <li><Icon name={icons.map_pin}/>{listing.description.meeting_point}</li>
      <li><Icon name={icons.compass}/>"With {listing.guide}"</li>
    </ul>
  </div>
}

view Actions(detail: Detail) {
  live id = detail.listing.id
  live is_guide = detail.listing.standing is :guiding

  if @is_guide or detail.may_cancel {
    <div class="row actions">
      if detail.may_edit {
        <a class="button" href="/outings/{@id}/edit">"Edit"</a>
      }
      if @is_guide {
        <a class="button" href="/outings/{@id}/again">"Post it again"</a>
      }
      if detail.may_cancel { <CancelButton listing={detail.listing}/> }
    </div>
  }
}
