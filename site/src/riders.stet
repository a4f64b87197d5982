// The guide's list of the group. Once it's confirmed, they tick off each share that's paid, and
// each refund that they pay back.
import avatar { Avatar }
import calls
import ../../share/money { Shillings, shillings }
import ../../share/refusals
import ../../src/board { Detail, Refund, Rider }
import ../../src/payments
import ./wording

pub view Riders(detail: Detail) {
  live is_booked = detail.listing.phase is not :open

  <ul class="list riders">
    for rider in detail.riders {
      <li>
        <Avatar name={rider.name}/>
        <div>
          <span class="name">{rider.name}</span>
          if detail.leaving_ids.has(rider.id) {
            <small class="warning">"Has asked to leave"</small>
          }
        </div>
        if @is_booked and detail.group is some(group) {
          <PaidBox rider={rider} share={group.share} detail={detail}/>
        }
      </li>
    }
  </ul>
  if @is_booked { <Takings detail={detail}/> }
  if not detail.refunds.is_empty() {
    <ul class="list riders refunds" aria-label="Refunds">
      for refund in detail.refunds {
        <RefundRow refund={refund} outing_id={detail.listing.id}/>
      }
    </ul>
  }
}

view PaidBox(rider: Rider, share: Shillings, detail: Detail) {
  live decision = calls.deciding_on(share)

  // The box shows what's being saved until the server replies, and goes back if that's refused.
  live has_paid =
    Server.payments.set_paid.pending_for(rider.id)?.has_paid else detail.paid_ids.has(rider.id)

  <label>
    <input
      type="checkbox"
      aria-label="{rider.name} has paid"
      checked={@has_paid}
      on.change={Server.payments.set_paid(rider.id, detail.listing.id, checked, @decision.seen)}
    />
    "Paid"
  </label>
}

view RefundRow(refund: Refund, outing_id: Text) {
  live decision = calls.deciding_on(refund.amount)

  fn pay_back() {
    await Server.payments.pay_back(refund.id, outing_id, @decision.seen) catch error {
      fail wording.if_changed(error, refusals.amount_has_changed)
    }
  }

  <li>
    <div class="due">"{refund.name} is due {shillings(refund.amount)}"</div>
    <button class="small" aria-label="{refund.name} has been paid back" on.click={await pay_back()}>
      "Mark as paid back"
    </button>
  </li>
}

view Takings(detail: Detail) {
  share = detail.group?.share else return
  (paid, due) = (detail.paid_ids.size * share, detail.riders.size * share)
  to_refund = detail.refunds.sum(refund => refund.amount)

  <p class="takings">
    if detail.listing.phase is :canceled {
      if to_refund == 0 { "There's nothing to refund." }
    } else if paid == due {
      "Everyone has paid."
    } else {
      "{shillings(paid)} paid, and {shillings(due - paid)} to come."
    }
    if to_refund > 0 { <span>" {shillings(to_refund)} to refund."</span> }
  </p>
}
