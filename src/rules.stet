// The rules that every change to the saved data has to follow, whichever mutation, job or sign-up
// made it. If one is broken, nothing is saved. Each `proved require` has `stet prove` show that no
// change can break that rule, and state.tests breaks each one on purpose.
part of state

pub State is saved_state.Stored {
  keeps_members = true
  keeps_jobs = true
  staff_role = Role.admin.rank()  // An export that takes `Staff` is only for admins.

  fn rules(before: State, after: State, edit tx: saved_state.Tx) {
    // A new table won't compile until it's listed here.
    State { names, outings } = after

    only_own_name = names.all_changes(before.names, (member_id, _, _) => member_id == tx.user_id)
    tx.guard_rule(
      "only an admin can set someone else's name",
      only_own_name or tx.role >= Role.admin.rank(),
    )

    is_own_outing =
      outings.all_new_values(before.outings, outing => outing.guide_id, id => id == tx.user_id)
    kept_guides = tx.keeps_rule("nobody posts an outing in someone else's name", is_own_outing)
    proved require kept_guides
  }
}
