// The rules that every change to the saved data has to follow, whichever mutation, job or sign-up
// made it. If one is broken, nothing is saved. Each `proved require` has `stet prove` show that no
// change can break that rule, and state.tests breaks each one on purpose.
part of state

pub State is saved_state.Stored {
  keeps_members = true
  keeps_jobs = true
  staff_role = Role.admin.rank()  // An export that takes `Staff` is only for admins.

  fn rules(before: State, after: State, edit tx: saved_state.Tx) {
    // A new table won't compile until it's listed here.
    State { names, outings, offers, payments } = after

    only_own_name = names.all_changes(before.names, (member_id, _, _) => member_id == tx.user_id)
    tx.guard_rule(
      "only an admin can set someone else's name",
      only_own_name or tx.role >= Role.admin.rank(),
    )

    only_own_outings = outings.all_changes(before.outings, (_, old_outing, new_outing) => {
      outing = new_outing else return false
      previous = old_outing else return outing.guide_id == tx.user_id
      is_only_canceled = outing == Outing { ..previous, cancellation: outing.cancellation }
      outing.guide_id == previous.guide_id
        and (outing.guide_id == tx.user_id or (is_only_canceled and tx.role >= Role.admin.rank()))
    })

    kept_guides = tx.keeps_rule(
      "only its guide changes an outing, but an admin can cancel it",
      only_own_outings,
    )
    proved require kept_guides

    terms_stay = outings.all_changes(before.outings, (id, old_outing, new_outing) => {
      old_outing is none or old_outing?.terms == new_outing?.terms or offers.count_under(id) == 0
    })

    kept_terms = tx.keeps_rule("an outing's terms don't change while it has an offer", terms_stay)
    proved require kept_terms

    stays_canceled = outings.all_old_rows(before.outings, outing => outing.cancellation is none)
    kept_canceled = tx.keeps_rule("a canceled outing never changes", stays_canceled)
    proved require kept_canceled

    groups_are_fair = outings.all_changes(before.outings, (id, old_outing, new_outing) => {
      outing = new_outing else return true
      group = outing.confirmed else return true
      old_outing?.confirmed is not none
        or (covers_cost(group, outing.terms) and group.riders.all(rider => {
          offers.get((id, rider)) is some(offer)
            and offer.limit.read(private_rows.read_as(offer.limit.owner)) is some(limit)
            and limit >= group.share
        }))
    })

    kept_fair =
      tx.keeps_rule("a confirmed group fits, and can afford its equal share", groups_are_fair)
    proved require kept_fair

    groups_stay = outings.all_changes(before.outings, (_, old_outing, new_outing) => {
      old_outing?.confirmed is none
        or (new_outing?.confirmed == old_outing?.confirmed
          and new_outing?.terms == old_outing?.terms)
    })

    kept_groups = tx.keeps_rule("a confirmed group and its price never change", groups_stay)
    proved require kept_groups

    // An admin withdraws the offers of someone whom they disable.
    only_own_offers = offers.all_changes(before.offers, (key, _, new_offer) => {
      offer = new_offer else return key.1 == tx.user_id or tx.role >= Role.admin.rank()
      key.1 == tx.user_id
        and offer.limit.owner == tx.user_id
        and outings.get(key.0)?.guide_id != tx.user_id
    })

    kept_own_offers =
      tx.keeps_rule("nobody offers for someone else, or on their own outing", only_own_offers)
    proved require kept_own_offers

    offers_are_open = offers.all_changes(before.offers, (key, _, _) => {
      outings.get(key.0) is some(outing) and outing.phase(tx.now) is :open
    })

    kept_open = tx.keeps_rule("offers only change while an outing is open", offers_are_open)
    proved require kept_open

    turns_stay = offers.all_changes(before.offers, (_, old_offer, new_offer) => {
      old_offer is none or new_offer is none or old_offer?.turn == new_offer?.turn
    })

    kept_turns = tx.keeps_rule("an offer keeps its place in line", turns_stay)
    proved require kept_turns

    payments_are_due = payments.all_changes(before.payments, (key, _, _) => {
      outings.get(key.0) is some(outing)
        and outing.guide_id == tx.user_id
        and outing.has_booked(key.1)
    })

    kept_payments =
      tx.keeps_rule("only its guide marks an outing's riders as paid", payments_are_due)
    proved require kept_payments
  }
}

// Whether the group fits, and its share is the cost divided among them, rounded up.
fn covers_cost(group: Group, terms: Terms) -> Bool {
  size = group.riders.size
  1 <= size <= terms.places and (group.share - 1) * size < terms.cost <= group.share * size
}
