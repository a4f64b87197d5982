// The words of each mail about an outing. news.stet decides whether one is sent.
part of news

data Letter { subject: Text, text: Text }

// Two outings may share a title and a day, so each letter gives the time too, either by
// `title_day_and_time` or by `where_to_meet`.
fn write_letter(db: State, outing: Outing, news: News) -> Letter {
  proved require if news.event is :canceled { outing.cancellation is not none }

  match news.event {
    :confirmed if outing.has_rider(news.member_id) => Letter {
      subject: "You're booked, for {shillings(outing.owed_by(news.member_id))}",
      text: """
        You're going on {title_and_day(outing)}. {what_to_pay(db, outing, news)}
        {where_to_meet(outing)}{withdrawals(db.outings.get_all(news.withdrawn))}
        """,
    }

    // Only a release from before there was standby queued this.
    :confirmed => Letter {
      subject: "An outing was confirmed without you",
      text: "{title_day_and_time(outing)} has been confirmed, and you aren't in its group. You owe nothing.",
    }
    :standby => Letter {
      subject: "You're on standby",
      text: """
        {title_day_and_time(outing)} has been confirmed, and you aren't in its group. You owe nothing.
        Your offer stays on standby, so you could still be booked before it leaves. If you no longer want to go, withdraw it.
        """,
    }
    :canceled => Letter {
      subject: "Your outing has been canceled",
      text: "{title_day_and_time(outing)} has been canceled: {outing.cancellation else never}",
    }
    :meeting_point_changed => Letter {
      subject: "Your meeting point has changed",
      text: "{title_and_day(outing)} has a new meeting point.\n{where_to_meet(outing)}",
    }
    :time_changed => Letter {
      subject: "Your outing's time has changed",
      text: "{title_and_day(outing)} has a new time.{moved_from(outing, news)}\n{where_to_meet(outing)}",
    }
    :asked_to_leave(rider_id) => Letter {
      subject: "A rider has asked to leave",
      text: "{account.name_of(db, rider_id)} has asked to leave {title_day_and_time(outing)}. They stay booked, and owe their share, until you confirm someone in their place.",
    }
    :replaced => Letter {
      subject: "Your place has been taken",
      text: "Someone has taken your place on {title_day_and_time(outing)}, as you asked. You owe nothing.{refund_due(db, outing, news)}",
    }
    :share_fell => Letter {
      subject: "Your share is now {shillings(outing.owed_by(news.member_id))}",
      text: "More people are going on {title_day_and_time(outing)}. {what_to_pay(db, outing, news)}",
    }
  }
}

fn title_and_day(outing: Outing) -> Text { "“{outing.description.title}” on {day_text(outing)}" }

fn title_day_and_time(outing: Outing) -> Text {
  "{title_and_day(outing)} at {time_text(outing.terms.leaves_at)} EAT"
}

fn what_to_pay(db: State, outing: Outing, news: News) -> Text {
  (share, guide) = (shillings(outing.owed_by(news.member_id)), account.name_of(db, outing.guide_id))
  if db.held_for(news.outing_id, news.member_id) == 0 {
    return "Your share is {share}, to pay to {guide}."
  }

  "Your share is {share}, which {guide} has marked as paid.{refund_due(db, outing, news)}"
}

fn refund_due(db: State, outing: Outing, news: News) -> Text {
  refund = db.refund_for(news.outing_id, news.member_id)
  if refund == 0 { return "" }
  " You're due a refund of {shillings(refund)} from {account.name_of(db, outing.guide_id)}."
}

fn withdrawals(outings: [(Text, Outing)]) -> Text {
  if outings.is_empty() { return "" }
  lines = outings.map(row => "\n- {title_and_day(row.1)} at {time_text(row.1.terms.leaves_at)}")
  "\n\nOutings that leave less than {least_gap_text} apart clash, so this booking withdrew your offer on:{lines.join("")}"
}

// An outing may have been moved back by the time that this is sent.
fn moved_from(outing: Outing, news: News) -> Text {
  old_time = time_text(news.old_time else return "")
  if old_time == time_text(outing.terms.leaves_at) { return "" }
  " Its old time was {old_time} EAT."
}

fn where_to_meet(outing: Outing) -> Text {
  "It leaves at {time_text(outing.terms.leaves_at)} EAT. Meeting point: {outing.description.meeting_point}"
}

fn time_text(at: time.TimeOfDay) -> Text { "{at.hour.zero_pad(2)}:{at.minute.zero_pad(2)}" }

fn day_text(outing: Outing) -> Text {
  day = outing.terms.day
  "{day.day} {time.month_names[day.month - 1]} {day.year}"
}
