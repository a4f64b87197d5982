// How a confirmed outing's group could change: who would join from standby, and who would leave.
import server/store
import ../share/money { share_of, Shillings }
import ./grouping { are_distinct, Group }
import ./limits
import ./state { Outing, State }

// The photographers' ids are in the order of their offers, and of their requests to leave.
pub data Proposal { joining: List<Text>, leaving: List<Text>, share: Shillings }

// Returns none if nobody would join, or if the outing has no standby now.
pub fn current(db: State, now: Moment, id: Str, saved: Outing) -> Proposal? {
  // The newcomers are the best group, and each replaces the earliest request that's left, if any
  // is.
  claim if saved.confirmed is not none and saved.takes_offers(now) {
    limits.current_group(db, id) returns _
      and result?.joining == limits.current_group(db, id)?.riders
      and result?.share == limits.current_group(db, id)?.share
  } else {
    result is none
  }

  claim if result is some(proposal) {
    proposal.leaving == saved.leaving[..min(proposal.joining.size, saved.leaving.size)]
  }

  if not saved.is_on_standby(now) { return none }
  group = try limits.current_group(db, id)
  Proposal {
    joining: group.riders,
    leaving: saved.leaving[..min(group.riders.size, saved.leaving.size)],
    share: group.share,
  }
}

// Returns the outing as confirming this proposal leaves it.
pub fn applied(saved: Outing, proposal: Proposal) -> Outing {
  proved require saved.has_standby, saved.is_sound(), saved.leaving.starts_with(proposal.leaving)
  proved require are_distinct(proposal.joining)
  proved require every newcomer in proposal.joining { not saved.has_rider(newcomer) }
  proved require proposal.leaving.size == min(proposal.joining.size, saved.leaving.size)
  proved require 1 <= proposal.joining.size <= saved.room().vacancies()
  proved require proposal.share
    == share_of(saved.terms.cost, saved.room().size_with(proposal.joining.size))
  claim was_applied(saved, proposal, result) and result.is_sound()

  // No share rises, and nobody leaves who hasn't asked to.
  claim result.confirmed is some(group)
    and saved.confirmed is some(was)
    and group.share <= was.share
    and was.riders.all(rider => group.riders.has(rider) or saved.leaving.has(rider))

  Outing {
    ..saved,
    confirmed: Group { riders: staying(saved, proposal) + proposal.joining, share: proposal.share },
    leaving: saved.leaving[proposal.leaving.size..],
  }
}

// Just those who join and leave have done so, the share is the proposal's, and the requests of
// those who stay still stand.
pub spec fn was_applied(saved: Outing, proposal: Proposal, changed: Outing) -> Bool {
  changed == Outing { ..saved, confirmed: changed.confirmed, leaving: changed.leaving }
    and changed.confirmed?.share == proposal.share
    and saved.leaving == proposal.leaving + changed.leaving
    and every person: Text {
      changed.has_rider(person)
        == (proposal.joining.has(person)
          or (saved.has_rider(person) and not proposal.leaving.has(person)))
    }
}

pub fn staying(saved: Outing, proposal: Proposal) -> List<Text> {
  proved require saved.has_standby, saved.is_sound(), saved.leaving.starts_with(proposal.leaving)
  claim are_distinct(result)
  claim saved.confirmed?.riders.size == result.size + proposal.leaving.size
  claim every person: Text {
    result.has(person) == (saved.has_rider(person) and not proposal.leaving.has(person))
  }

  riders = saved.confirmed?.riders else []
  spec gone = riders.filter(rider => proposal.leaving.has(rider))
  proof {
    pigeonhole(gone, rider => rider, proposal.leaving)
    pigeonhole(proposal.leaving, rider => rider, gone)
    all_go_or_stay(riders, proposal.leaving)
  }

  riders.filter(rider => not proposal.leaving.has(rider))
}

proof fn all_go_or_stay(riders: [Text], leaving: [Text]) {
  claim riders.size
    == riders.count(rider => leaving.has(rider)) + riders.count(rider => not leaving.has(rider))

  if riders.size > 0 { all_go_or_stay(riders[1..], leaving) }
}

pub fn record_releases(
  edit releases: store.Table<(Text, Text), Moment>,
  outing_id: Str,
  person_ids: [Text],
  now: Moment,
) {
  claim every key: (Text, Text) {
    releases.row(key)
      == if key.1 == outing_id and person_ids.has(key.0) {
        some(now)
      } else {
        (old releases).row(key)
      }
  }

  for person_id in person_ids { releases.put((person_id, outing_id), now) }
}
