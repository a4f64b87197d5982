// A rider's request to leave, and whether anyone would take their place.
import widgets/dialog
import ../../src/board { Detail }
import ../../src/leaving

pub view Leaving(detail: Detail) {
  live listing = detail.listing

  if detail.leaving_ids.is_empty() {
    <div class="row">
      <button
        on.click={
          is_sure = await dialog.confirm(
            "Ask to leave?",
            detail: "{@listing.guide} will be mailed, and can give your place to someone on standby. Until then, you stay booked and owe your share.",
            accept: "Send my request",
            decline: "Not now",
          )
          if is_sure { await Server.leaving.set_leaving(@listing.id, true) }
        }
      >
        "Ask to leave"
      </button>
    </div>
  } else {
    <p class="alert warning request">
      "You've asked to leave. Until you're replaced, you stay booked and owe your share. "
      if detail.would_be_replaced {
        "You'd be replaced if {@listing.guide} confirmed now."
      } else {
        "Nobody would replace you yet."
      }
    </p>
    <div class="row">
      <button on.click={await Server.leaving.set_leaving(@listing.id, false)}>
        "Take my request back"
      </button>
    </div>
  }
}
