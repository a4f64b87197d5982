// A rider's request to leave. They stay booked until the guide confirms someone in their place.
import server/backend { Tx }
import ./access
import ./news
import ./state { only_outing_changed, Outing, State }

// Asks to leave, or takes that back.
export mutation set_leaving(edit db: State, edit tx: Tx, outing_id: Text, is_leaving: Bool) {
  claim succeeds
    == ((old db).outings.row(outing_id) is some(outing)
      and outing.takes_offers(tx.now)
      and outing.has_rider(tx.user_id))

  // A new request goes last, and is all that mails the guide. One that stands keeps its place.
  claim if succeeds and (old db).outings.row(outing_id) is some(outing) {
    is_new = is_leaving and not outing.leaving.has(tx.user_id)
    db.outings.row(outing_id) is some(saved)
      and only_outing_changed(old db, db, outing_id, Outing { ..outing, leaving: saved.leaving })
      and (if is_new {
        saved.leaving == outing.leaving + [tx.user_id]
      } else if is_leaving {
        saved.leaving == outing.leaving
      } else {
        saved.leaving == outing.leaving.filter(rider => rider != tx.user_id)
      })
      and news.tell.calls.size == Int(is_new)
  }

  claim news.tell_of_booking never called and news.tell_of_move never called

  var outing = access.outing_to_leave(db, tx, outing_id)
  if not is_leaving {
    outing.leaving.retain(rider => rider != tx.user_id)
  } else if not outing.leaving.has(tx.user_id) {
    outing.leaving.push(tx.user_id)
    news.tell(edit tx, :asked_to_leave(tx.user_id), outing_id, [outing.guide_id])
  }

  db.outings.put(outing_id, outing)
}
