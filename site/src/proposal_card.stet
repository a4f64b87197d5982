// The guide's view of standby: who would join and leave, and the button that confirms it.
import locale
import ../../share/money { shillings }
import ../../src/board { Detail }
import ../../src/guiding
import ../../src/proposals { Proposal }
import ./confirming { confirming }

// This is drawn even while there's no proposal, so that any change since the screen was loaded
// stops the next press.
pub view ProposalCard(detail: Detail) {
  live decision = confirming(detail.proposal)

  fn confirm() {
    proposal = detail.proposal else return
    await @decision.ask_and_send(
      proposal,
      "Change the group?",
      summary(detail, proposal),
      seen => await Server.guiding.confirm_proposal(detail.listing.id, seen),
    )
  }

  <section class="card stack" aria-label="Standby">
    <h2>"Standby"</h2>
    <p class="proposal" role="status">
      if detail.proposal is some(proposal) {
        {summary(detail, proposal)}
      } else {
        "Nobody on standby could join yet."
      }
    </p>
    <button class="primary" disabled={detail.proposal is none} on.click={await confirm()}>
      "Confirm the change"
    </button>
    <small class="muted">
      "The group stays as it is until you confirm. Standby closes when it's due to leave."
    </small>
  </section>
}

fn summary(detail: Detail, proposal: Proposal) -> Text {
  joining = locale.list(detail.joining.map(rider => rider.name))
  leaving = detail.riders.filter(rider => proposal.leaving.has(rider.id)).map(rider => rider.name)
  replaced = if leaving.is_empty() { "" } else { " {locale.list(leaving)} would leave." }
  "{joining} would join.{replaced} Each would pay {shillings(proposal.share)}."
}
