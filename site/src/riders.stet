// The guide's list of the group. Once it's confirmed, they tick off each share that's paid, and
// each refund that they pay back.
import avatar { Avatar }
import calls { Seen }
import widgets/dialog
import ../../share/money { Shillings, shillings }
import ../../share/refusals
import ../../src/board { Detail, Refund, Rider }
import ../../src/payments

pub view Riders(detail: Detail) {
  live was_confirmed = detail.listing.phase is not :open

  <ul class="list riders">
    for rider in detail.riders {
      <li>
        <Avatar name={rider.name}/>
        <div>
          <span class="name">{rider.name}</span>
          if detail.leaving_ids.has(rider.id) {
            <small class="warning">"Has asked to leave"</small>
          }
        </div>
        if @was_confirmed and detail.group is some(group) {
          <PaidBox rider={rider} share={group.share} detail={detail}/>
        }
      </li>
    }
  </ul>
  if @was_confirmed { <Takings detail={detail}/> }
  if not detail.refunds.is_empty() {
    <ul class="list riders refunds" aria-label="Refunds">
      for refund in detail.refunds {
        <RefundRow refund={refund} outing_id={detail.listing.id}/>
      }
    </ul>
  }
}

view PaidBox(rider: Rider, share: Shillings, detail: Detail) {
  live decision = calls.deciding_on(share)

  // The box shows what's being saved until the server replies, and goes back if that's refused.
  live has_paid =
    Server.payments.set_paid.pending_for(rider.id)?.has_paid else detail.paid_ids.has(rider.id)

  // The server is sent the refund that the question named, which may have changed by the answer.
  fn set_paid(is_paid: Bool) {
    refund = detail.refunds.first_where(due => due.id == rider.id)?.amount else 0
    if not is_paid and refund > 0 and not await ask(refund) { return }

    // allow(unchecked-edit): an untick doesn't depend on the share.
    seen_share = if is_paid { @decision.seen } else { Seen.of(share) }

    // allow(unchecked-edit): any refund that this clears has just been named in the question.
    Server.payments.set_paid(rider.id, detail.listing.id, is_paid, seen_share, Seen.of(refund))
  }

  fn ask(refund: Int) -> Bool {
    await dialog.confirm(
      "Untick {rider.name}, and clear their refund of {shillings(refund)}?",
      detail: "Nothing will be held for them, and the refund will go from your screen and theirs.",
      accept: "Untick",
      decline: "Keep the tick",
      is_destructive: true,
    )
  }

  <label>
    <input
      type="checkbox"
      aria-label="{rider.name} has paid"
      checked={@has_paid}
      on.change={await set_paid(checked)}
    />
    "Paid"
  </label>
}

view RefundRow(refund: Refund, outing_id: Text) {
  live decision = calls.deciding_on(refund.amount)

  // This too sends the amount that its question named.
  fn pay_back() {
    seen = @decision.seen
    is_sure = await dialog.confirm(
      "Have you paid {shillings(seen.value)} back to {refund.name}?",
      detail: "The refund will go from your screen and theirs. This can't be undone.",
      accept: "Yes, it's paid back",
      decline: "Not yet",
      is_destructive: true,
    )
    if not is_sure { return }
    await Server.payments.pay_back(refund.id, outing_id, seen) catch error {
      // The page stops a decision that's out of date in general words, so give it the server's.
      if error.code == "changed_elsewhere" { fail calls.invalid(refusals.amount_has_changed) }
      fail error
    }
  }

  <li>
    <div class="due">"{refund.name} is due {shillings(refund.amount)}"</div>
    <button class="small" aria-label="{refund.name} has been paid back" on.click={await pay_back()}>
      "Mark as paid back"
    </button>
  </li>
}

view Takings(detail: Detail) {
  share = detail.group?.share else return
  (paid, due) = (detail.paid_ids.size * share, detail.riders.size * share)
  to_refund = detail.refunds.sum(refund => refund.amount)

  <p class="takings">
    if detail.listing.phase is :canceled {
      if to_refund == 0 { "There's nothing to refund." }
    } else if paid == due {
      "Everyone has paid."
    } else {
      "{shillings(paid)} paid, and {shillings(due - paid)} to come."
    }
    if to_refund > 0 { <span>" {shillings(to_refund)} to refund."</span> }
  </p>
}
