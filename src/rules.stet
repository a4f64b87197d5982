// The rules that every change to the saved data has to follow, whichever mutation, job or sign-up
// made it. If one is broken, nothing is saved. Each `proved require` has `stet prove` show that no
// change can break that rule, and state.tests breaks each one on purpose.
part of state

pub State is saved_state.Stored {
  keeps_members = true
  keeps_jobs = true
  staff_role = Role.admin.rank()  // An export that takes `Staff` is only for admins.

  fn rules(before: State, after: State, edit tx: saved_state.Tx) {
    // A new table won't compile until it's listed here.
    State { names, outings, offers } = after

    only_own_name = names.all_changes(before.names, (member_id, _, _) => member_id == tx.user_id)
    tx.guard_rule(
      "only an admin can set someone else's name",
      only_own_name or tx.role >= Role.admin.rank(),
    )

    is_own_outing =
      outings.all_new_values(before.outings, outing => outing.guide_id, id => id == tx.user_id)
    kept_guides = tx.keeps_rule("nobody posts an outing in someone else's name", is_own_outing)
    proved require kept_guides

    only_own_offers = offers.all_changes(before.offers, (key, _, new_offer) => {
      key.1 == tx.user_id and (new_offer?.limit.owner else tx.user_id) == tx.user_id
    })

    kept_own_offers = tx.keeps_rule("nobody makes or changes someone else's offer", only_own_offers)
    proved require kept_own_offers

    offers_are_open = offers.all_changes(before.offers, (key, _, _) => {
      outings.get(key.0) is some(outing) and outing.is_open(tx.now) and outing.guide_id != key.1
    })

    kept_open = tx.keeps_rule("offers only change on someone else's open outing", offers_are_open)
    proved require kept_open

    turns_stay = offers.all_changes(before.offers, (_, old_offer, new_offer) => {
      old_offer is none or new_offer is none or old_offer?.turn == new_offer?.turn
    })

    kept_turns = tx.keeps_rule("an offer keeps its place in line", turns_stay)
    proved require kept_turns
  }
}
