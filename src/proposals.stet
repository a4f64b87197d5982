// How a confirmed outing's group could change: who would join from standby, and who would leave.
import ../share/money { Shillings }
import ./grouping { Group }
import ./limits
import ./state { Outing, State }

// The photographers' ids are in the order of their offers, and of their requests to leave.
pub data Proposal { joining: List<Text>, leaving: List<Text>, share: Shillings }

// Returns none if nobody would join, or if the outing has no standby now.
pub fn current(db: State, now: Moment, id: Str, saved: Outing) -> Proposal? {
  if not saved.is_on_standby(now) { return none }
  group = try limits.current_group(db, id)
  Proposal {
    joining: group.riders,
    leaving: saved.leaving[..min(group.riders.size, saved.leaving.size)],
    share: group.share,
  }
}

// Returns the outing as confirming this proposal leaves it.
pub fn applied(saved: Outing, proposal: Proposal) -> Outing {
  Outing {
    ..saved,
    confirmed: Group { riders: staying(saved, proposal) + proposal.joining, share: proposal.share },
    leaving: saved.leaving[proposal.leaving.size..],
  }
}

pub fn staying(saved: Outing, proposal: Proposal) -> List<Text> {
  (saved.confirmed?.riders else []).filter(rider => not proposal.leaving.has(rider))
}
