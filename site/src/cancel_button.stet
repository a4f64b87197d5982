// Cancels an outing, once its guide or an admin has said why.
import calls
import widgets/dialog
import ../../src/board { Listing }
import ../../src/guiding

pub view CancelButton(listing: Listing) {
  live decision = calls.deciding_on(listing.phase)
  var is_asking = false

  <button on.click={@is_asking = true}>"Cancel the outing"</button>
  if @is_asking {
    <dialog.Dialog aria-label="Cancel this outing?" on.close={@is_asking = false}>
      <form on.submit={await Server.guiding.cancel(listing.id, @decision.seen, form)}>
        <h2>"Cancel this outing?"</h2>
        <p>
          if listing.phase is :confirmed { "Its group is already booked. " }
          "This can't be undone."
        </p>
        <div>
          <label>
            "What should people be told?"
            <textarea name="reason" required autofocus></textarea>
          </label>
        </div>
        <footer>
          <button type="button" on.click={@is_asking = false}>"Keep it"</button>
          <button class="danger">"Cancel it"</button>
        </footer>
      </form>
    </dialog.Dialog>
  }
}
