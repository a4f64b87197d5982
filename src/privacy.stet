// Proves that nothing a person is sent depends on anyone else's limit, beyond which of an
// outing's shares an open or standby offer covers. Each function here makes one call on two States
// that differ only in such limits, and claims that it ends the same way on both. Nothing calls
// them. Add one for each new export that's given the State. news.stet has the one for mail, and
// those in people.stet are only tested, by access.tests.
part privacy_lemmas

import calls { Edit, Seen }
import server/backend { Now, Tx, User }
import server/private_rows { Private }
import ../share/money { Shillings }
import ../share/plan { Plan, Reason, Terms }
import ./account
import ./board { Listing }
import ./clashes
import ./grouping { best_group, Bid, Group, Room }
import ./guiding
import ./leaving
import ./limits { limit_of }
import ./offers
import ./payments
import ./proposals { Proposal }
import ./state { Offer, Outing, Phase, State, UserName }

// Whether `a` and `b` differ only in what's meant to be hidden from this viewer.
spec fn look_alike(a: State, b: State, viewer_id: Str, now: Moment) -> Bool {
  identical(b, State { ..a, offers: b.offers })
    and a.has_no_ties()
    and have_same_turns(a, b)
    and have_same_counts(a, b)
    and every key: (Text, Text) {
      if a.offers.row(key) is some(x) and b.offers.row(key) is some(y) {
        identical(x, y) or (key.1 != viewer_id and is_hidden(a, key, now, limit_of(x), limit_of(y)))
      }
    }
}

spec fn have_same_counts(a: State, b: State) -> Bool {
  every id: Text {
    a.offers.count_in(:under(id)) == b.offers.count_in(:under(id))
  }
}

spec fn have_same_turns(a: State, b: State) -> Bool {
  every key: (Text, Text) { a.offers.row(key)?.turn == b.offers.row(key)?.turn }
}

// Whether others mustn't be able to tell the limits `x` and `y` apart. Once an offer is booked or
// has closed, that's any two.
spec fn is_hidden(db: State, key: (Text, Text), now: Moment, x: Int, y: Int) -> Bool {
  db.outings.row(key.0) is some(outing)
    and (not outing.is_open_to(key.1, now)
      or afford_the_same(outing.terms.cost, outing.terms.places, x, y))
}

spec fn afford_the_same(cost: Int, places: Int, x: Int, y: Int) -> Bool {
  every size in 1..=places { (x * size >= cost) == (y * size >= cost) }
}

// If `look_alike` asked too much, every proof below would say nothing. This shows that it's true
// after a change to someone else's limit.
pub fn other_limit_looks_alike(
  a: State,
  viewer_id: Str,
  now: Moment,
  key: (Text, Text),
  limit: Shillings,
) -> ProofOnly<Bool> fails nothing {
  claim result

  offer = a.offers.get(key) else return proof_only(true)
  var b = copy a

  // allow(lost-edit): this is a trial run.
  b.offers.put(key, Offer { turn: copy offer.turn, limit: Private(offer.limit.owner, limit) })
  proof_only(
    if a.has_no_ties() and key.1 != viewer_id and is_hidden(a, key, now, limit_of(offer), limit) {
      look_alike(a, b, viewer_id, now)
    }
  )
}

// A refusal can give a secret away too, so it's compared like a reply.
type Outcome<T, E> = replied(T) | refused(E)

inline fn outcome<T, E>(call: fn() -> T fails E) -> Outcome<T, E> {
  :replied(call() catch failure { return :refused(failure) })
}

// ## Queries

inline fn reads_alike<T, E>(a: State, b: State, query: fn(State) -> T fails E) -> ProofOnly<Bool> {
  (x, y) = (outcome(() => query(a)), outcome(() => query(b)))
  proof_only(identical(x, y))
}

pub fn outing_hides_limits(a: State, b: State, user: User, now: Now, id: Text) -> ProofOnly<Bool>
    fails nothing {
  proved require look_alike(a, b, user.id, now)
  claim result

  proof {
    unfold board.outing
    same_offered_ids(a, b, user)
    same_group(a, b, user.id, now, id)
  }

  reads_alike(a, b, db => board.outing(user, db, now, id))
}

pub fn upcoming_hides_limits(a: State, b: State, user: User, now: Now) -> ProofOnly<Bool>
    fails nothing {
  proved require look_alike(a, b, user.id, now)
  claim result

  rows = board.still_to_leave(a, now)
  proof {
    unfold board.upcoming
    same_listings(a, b, user, now, rows)
  }

  reads_alike(a, b, db => board.upcoming(user, db, now))
}

pub fn mine_hides_limits(a: State, b: State, user: User, now: Now) -> ProofOnly<Bool>
    fails nothing {
  proved require look_alike(a, b, user.id, now)
  claim result

  (active, over) = board.active_and_over(a, user, now, board.offered_ids(a, user))
  proof {
    unfold board.mine
    same_offered_ids(a, b, user)
    same_listings(a, b, user, now, active)
    same_listings(a, b, user, now, over)
  }

  reads_alike(a, b, db => board.mine(user, db, now))
}

pub fn me_hides_limits(a: State, b: State, user: User, now: Now) -> ProofOnly<Bool> fails nothing {
  proved require look_alike(a, b, user.id, now)
  claim result

  reads_alike(a, b, db => account.me(user, db))
}

// ## Mutations

// What's saved has to look alike too, or a mutation could leave a limit where a query shows it.
inline fn writes_alike<T, E>(
  a: State,
  b: State,
  tx: Tx,
  mutation: fn(edit State, edit Tx) -> T fails E,
) -> ProofOnly<Bool> {
  var db_a = copy a, db_b = copy b, tx_a = copy tx, tx_b = copy tx

  // allow(lost-edit): these are trial runs.
  (x, y) =
    (outcome(() => mutation(edit db_a, edit tx_a)), outcome(() => mutation(edit db_b, edit tx_b)))
  proof_only(identical(x, y) and (x is :refused(_) or look_alike(db_a, db_b, tx.user_id, tx.now)))
}

pub fn set_limit_hides_limits(
  a: State,
  b: State,
  user: User,
  start: Tx,
  id: Text,
  terms: Seen<Terms>,
  change: Edit<Shillings?>,
) -> ProofOnly<Bool> fails nothing {
  proved require look_alike(a, b, start.user_id, start.now), user.id == start.user_id
  claim result

  proof {
    unfold offers.set_limit
    unfold offers.last_turn
    same_latest_turn(a, b, id)
  }

  writes_alike(
    a,
    b,
    start,
    (edit db, edit tx) => offers.set_limit(user, edit db, edit tx, id, terms, change),
  )
}

pub fn withdraw_hides_limits(
  a: State,
  b: State,
  user: User,
  start: Tx,
  id: Text,
  seen: Seen<Shillings?>,
) -> ProofOnly<Bool> fails nothing {
  proved require look_alike(a, b, start.user_id, start.now), user.id == start.user_id
  claim result

  proof unfold offers.withdraw
  writes_alike(a, b, start, (edit db, edit tx) => offers.withdraw(user, edit db, edit tx, id, seen))
}

pub fn confirm_hides_limits(
  a: State,
  b: State,
  start: Tx,
  id: Text,
  seen: Seen<Group?>,
) -> ProofOnly<Bool> fails nothing {
  proved require look_alike(a, b, start.user_id, start.now)
  claim result

  proof {
    unfold guiding.confirm
    same_group(a, b, start.user_id, start.now, id)
  }

  // This is `writes_alike`, written out so that there can be steps about what was saved.
  var db_a = copy a, db_b = copy b, tx_a = copy start, tx_b = copy start

  // allow(lost-edit): these are trial runs.
  (x, y) = (
    outcome(() => guiding.confirm(edit db_a, edit tx_a, id, seen)),
    outcome(() => guiding.confirm(edit db_b, edit tx_b, id, seen)),
  )
  prove identical(x, y)
  prove x is :refused(_) or identical(db_a.outings.row(id), db_b.outings.row(id))
  prove x is :refused(_) or identical(db_a.outings, db_b.outings)
  prove x is :refused(_) or have_same_turns(db_a, db_b)
  proof same_offers_to_withdraw(a, b, db_a, seen.value?.riders else [])
  prove x is :refused(_) or have_same_counts(db_a, db_b)
  proof_only(
    identical(x, y) and (x is :refused(_) or look_alike(db_a, db_b, start.user_id, start.now))
  )
}

pub fn confirm_proposal_hides_limits(
  a: State,
  b: State,
  start: Tx,
  id: Text,
  seen: Seen<Proposal?>,
) -> ProofOnly<Bool> fails nothing {
  proved require look_alike(a, b, start.user_id, start.now)
  claim result

  proof {
    unfold guiding.confirm_proposal
    same_group(a, b, start.user_id, start.now, id)
  }

  var db_a = copy a, db_b = copy b, tx_a = copy start, tx_b = copy start

  // allow(lost-edit): these are trial runs.
  (x, y) = (
    outcome(() => guiding.confirm_proposal(edit db_a, edit tx_a, id, seen)),
    outcome(() => guiding.confirm_proposal(edit db_b, edit tx_b, id, seen)),
  )
  prove identical(x, y)
  prove x is :refused(_) or identical(db_a.outings.row(id), db_b.outings.row(id))
  prove x is :refused(_) or identical(db_a.outings, db_b.outings)
  prove x is :refused(_) or identical(db_a.releases, db_b.releases)
  prove x is :refused(_) or have_same_turns(db_a, db_b)
  proof same_offers_to_withdraw(a, b, db_a, seen.value?.leaving else [])
  proof same_offers_to_withdraw(a, b, db_a, seen.value?.joining else [])
  prove x is :refused(_) or have_same_counts(db_a, db_b)
  proof_only(
    identical(x, y) and (x is :refused(_) or look_alike(db_a, db_b, start.user_id, start.now))
  )
}

pub fn set_leaving_hides_limits(
  a: State,
  b: State,
  start: Tx,
  id: Text,
  is_leaving: Bool,
) -> ProofOnly<Bool> fails nothing {
  proved require look_alike(a, b, start.user_id, start.now)
  claim result

  proof unfold leaving.set_leaving
  writes_alike(
    a,
    b,
    start,
    (edit db, edit tx) => leaving.set_leaving(edit db, edit tx, id, is_leaving),
  )
}

pub fn post_hides_limits(a: State, b: State, start: Tx, plan: Plan) -> ProofOnly<Bool>
    fails nothing {
  proved require look_alike(a, b, start.user_id, start.now)
  claim result

  proof unfold guiding.post
  writes_alike(a, b, start, (edit db, edit tx) => guiding.post(edit db, edit tx, plan))
}

pub fn update_hides_limits(
  a: State,
  b: State,
  start: Tx,
  id: Text,
  change: Edit<Plan>,
) -> ProofOnly<Bool> fails nothing {
  proved require look_alike(a, b, start.user_id, start.now)
  claim result

  proof unfold guiding.update
  writes_alike(a, b, start, (edit db, edit tx) => guiding.update(edit db, edit tx, id, change))
}

pub fn cancel_hides_limits(
  a: State,
  b: State,
  start: Tx,
  id: Text,
  seen: Seen<Phase>,
  reason: Reason,
) -> ProofOnly<Bool> fails nothing {
  proved require look_alike(a, b, start.user_id, start.now)
  claim result

  proof unfold guiding.cancel
  writes_alike(
    a,
    b,
    start,
    (edit db, edit tx) => guiding.cancel(edit db, edit tx, id, seen, reason),
  )
}

pub fn set_paid_hides_limits(
  a: State,
  b: State,
  start: Tx,
  rider_id: Text,
  id: Text,
  has_paid: Bool,
  share: Seen<Shillings>,
  refund: Seen<Int>,
) -> ProofOnly<Bool> fails nothing {
  proved require look_alike(a, b, start.user_id, start.now)
  claim result

  proof unfold payments.set_paid
  writes_alike(
    a,
    b,
    start,
    (edit db, edit tx) => payments.set_paid(
      edit db,
      edit tx,
      rider_id,
      id,
      has_paid,
      share,
      refund,
    ),
  )
}

pub fn pay_back_hides_limits(
  a: State,
  b: State,
  start: Tx,
  person_id: Text,
  id: Text,
  refund: Seen<Int>,
) -> ProofOnly<Bool> fails nothing {
  proved require look_alike(a, b, start.user_id, start.now)
  claim result

  proof unfold payments.pay_back
  writes_alike(
    a,
    b,
    start,
    (edit db, edit tx) => payments.pay_back(edit db, edit tx, person_id, id, refund),
  )
}

pub fn rename_hides_limits(
  a: State,
  b: State,
  user: User,
  start: Tx,
  change: Edit<UserName>,
) -> ProofOnly<Bool> fails nothing {
  proved require look_alike(a, b, start.user_id, start.now)
  claim result

  proof unfold account.rename
  writes_alike(a, b, start, (edit db, edit _tx) => account.rename(user, edit db, change))
}
