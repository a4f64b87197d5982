// The guide's list of the group. Once it's confirmed, they tick off each share that's paid.
import avatar { Avatar }
import ../../share/money { shillings }
import ../../src/board { Detail, Rider }
import ../../src/payments

pub view Riders(detail: Detail) {
  live is_booked = detail.listing.phase is not :open

  <ul class="list riders">
    for rider in detail.riders {
      <li>
        <Avatar name={rider.name}/>
        <div class="name">{rider.name}</div>
        if @is_booked { <PaidBox rider={rider} detail={detail}/> }
      </li>
    }
  </ul>
  if @is_booked { <Takings detail={detail}/> }
}

view PaidBox(rider: Rider, detail: Detail) {
  // The box shows what's being saved until the server replies, and goes back if that's refused.
  live has_paid =
    Server.payments.set_paid.pending_for(rider.id)?.has_paid else detail.paid_ids.has(rider.id)

  <label>
    <input
      type="checkbox"
      aria-label="{rider.name} has paid"
      checked={@has_paid}
      on.change={Server.payments.set_paid(rider.id, detail.listing.id, checked)}
    />
    "Paid"
  </label>
}

view Takings(detail: Detail) {
  share = detail.group?.share else return
  (paid, due) = (detail.paid_ids.size * share, detail.riders.size * share)

  <p class="takings">
    if detail.listing.phase is :canceled and paid == 0 {
      "There's nothing to refund."
    } else if detail.listing.phase is :canceled {
      "{shillings(paid)} to refund. Untick each person as you pay them back."
    } else if paid == due {
      "Everyone has paid."
    } else {
      "{shillings(paid)} paid, and {shillings(due - paid)} to come."
    }
  </p>
}
