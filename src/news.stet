// Emails people when an outing is confirmed or canceled, and when its group, its time or its
// meeting point changes, since they may be out of reach of the board for days. Each mail is saved
// as a job by the change that causes it, and is written as it's sent.
import error
import json { Json }
import smtp
import time
import server/jobs
import server/mail
import server/saved_state { Tx }
import ../share/money { shillings }
import ../share/plan { least_gap_text }
import ./account
import ./mail_settings { Mailer }
import ./state { database, is_booked, Outing, State }

pub type Event =
  | confirmed
  | canceled
  | meeting_point_changed
  | standby
  | asked_to_leave(rider_id: Text)
  | replaced
  | share_fell
  | time_changed

// A new meeting point keeps its old name on the disk, where mail may be waiting under it.
pub Event is Json { is_saved = true; meeting_point_changed as "moved" }

// `withdrawn` has the ids of the outings on which a booking withdrew this person's offers.
// `old_time` is the one that the outing was moved from, which earlier releases didn't save.
data News {
  event: Event,
  outing_id: Text,
  member_id: Text,
  withdrawn: List<Text> = [],
  old_time: time.TimeOfDay? = none,
}

News is Json { is_saved = true }

data NewsMails {}

NewsMails is jobs.Queue {
  name = "outing_news"
  Value = News
}

pub fn tell(
  edit tx: Tx,
  event: Event,
  outing_id: Str,
  member_ids: [Text],
  withdrawn: [Text] = [],
  old_time: time.TimeOfDay? = none,
) {
  for member_id in member_ids {
    NewsMails {}.add(edit tx, member_id, News {
      event,
      outing_id,
      member_id,
      withdrawn: copy withdrawn,
      old_time,
    })
  }
}

// Sends the mail until the server stops. account_mail logs what's wrong with the settings.
pub fn send_all() {
  (mailer, site_url) = (mail_settings.mailer(), mail_settings.site_url()) catch _ { return }

  // By default one refusal ends a job, but it may only mean a sending limit or a full mailbox.
  // Each person's mails go one at a time, so that a slow one with an old time or meeting point
  // can't arrive after a newer one.
  options = jobs.Options { give_up: :not_ever, max_concurrent_per_owner: 1 }
  NewsMails {}.run_calls(database, :one_peer, options: options, job => {
    send(mailer, site_url, job.value)
  })
}

fn send(mailer: Mailer, site_url: Href, news: News) {
  // Success ends the job, so nobody may be passed over while there's something to tell them.
  claim if succeeds { mail.try_send returned :done(_) or letter_for returned none }

  // No letter goes that was written more than three days after its outing was due to leave.
  claim before mail.try_send(_, _) {
    last letter_for(db, _, now) returned _
      and db.outings.row(news.outing_id) is some(saved)
      and now <= saved.terms.departure() + 72h
  }

  letter = letter_if_in_time(database.state(), news, Clock.now()) else return

  // A disabled person keeps their bookings and can't sign in, so mail is all that can reach them.
  member = database.members().get(news.member_id)
    else panic("only an account that has never signed in is removed")
  address = smtp.Address.parse_international(member.name)
    else fail jobs.give_up(error.other("the address isn't valid"))

  link: Href = "{site_url}/outings/{news.outing_id}"
  message = smtp.Mail {
    sender: smtp.Mailbox { name: "If Enough of Us Go", address: mailer.sender },
    to: [smtp.Mailbox { name: "", address }],
    subject: letter.subject,
    text: "{letter.text}\n\n{link}\n",
  }

  with mail.Transport = mailer.relay { jobs.require_sent(mail.try_send("", message)) }
}

// A mail is tried until three days after its outing, since it may be about a share or a refund.
// Giving up is logged.
fn letter_if_in_time(db: State, news: News, now: Moment) -> Letter? {
  outing = db.outings.get(news.outing_id) else panic("an outing is never removed")
  if now > outing.terms.departure() + 72h {
    fail jobs.give_up(
      error.other(
        "a mail about outing {news.outing_id} wasn't sent, as that was due to leave over three days ago"
      )
    )
  }

  letter_for(db, news, now)
}

data Letter { subject: Text, text: Text }

// Returns none if the news is no longer true. A booking that was canceled before its mail could go,
// say, would otherwise send someone to an empty gate.
fn letter_for(db: State, news: News, now: Moment) -> Letter? {
  // Just the riders of an outing that's still on are told that they're booked, at the saved share.
  claim if news.event is :confirmed
      and db.outings.row(news.outing_id) is some(saved)
      and saved.confirmed is some(booked)
      and booked.riders.has(news.member_id)
      and saved.cancellation is none {
    result?.subject == "You're booked, for {shillings(booked.share)}"
  } else {
    result?.subject.starts_with("You're booked") != true
  }

  // Every letter gives its outing's day, and its time as it is now.
  claim if result is some(letter) and db.outings.row(news.outing_id) is some(saved) {
    (day, at) = (saved.terms.day, saved.terms.leaves_at)
    letter.text.contains("{day.day} {time.month_names[day.month - 1]} {day.year}")
      and letter.text.contains("{at.hour.zero_pad(2)}:{at.minute.zero_pad(2)} EAT")
  }

  // The letter about a new meeting point gives it as it is now.
  claim if news.event is :meeting_point_changed
      and result is some(letter)
      and db.outings.row(news.outing_id) is some(saved) {
    letter.subject == "Your meeting point has changed"
      and letter.text.ends_with("Meeting point: {saved.description.meeting_point}")
  }

  // So does the one about a new time, with the time too.
  claim if news.event is :time_changed
      and result is some(letter)
      and db.outings.row(news.outing_id) is some(saved) {
    at = saved.terms.leaves_at
    letter.subject == "Your outing's time has changed"
      and letter.text.ends_with(
        "It leaves at {at.hour.zero_pad(2)}:{at.minute.zero_pad(2)} EAT. Meeting point: {saved.description.meeting_point}"
      )
  }

  // The one about a share gives that as it is now.
  claim if news.event is :share_fell and result is some(letter) {
    db.outings.row(news.outing_id)?.confirmed is some(booked)
      and letter.subject == "Your share is now {shillings(booked.share)}"
  }

  // There's a letter just when the news is still true.
  claim if db.outings.row(news.outing_id) is some(saved) {
    (result is not none) == match news.event {
      :canceled => saved.cancellation is not none
      :meeting_point_changed | :share_fell => is_booked(saved, news.member_id)
      :confirmed => is_booked(saved, news.member_id)
        or (saved.confirmed is not none
          and not saved.has_standby
          and not saved.has_rider(news.member_id))
      :time_changed => db.is_booked_or_offering(news.outing_id, saved, news.member_id, now)
      :replaced => not saved.has_rider(news.member_id)
      :asked_to_leave(rider_id) => saved.takes_offers(now) and saved.leaving.has(rider_id)
      :standby => saved.is_open_to(news.member_id, now)
        and db.offers.row((news.outing_id, news.member_id)) is not none
    }
  }

  outing = try db.outings.get(news.outing_id)

  // Two outings may share a title and a day, so each letter has the time, here or in
  // `where_to_meet`.
  that_day = "“{outing.description.title}” on {day_text(outing)}"
  which = "{that_day} at {time_text(outing.terms.leaves_at)} EAT"
  is_going = outing.has_booking_for(news.member_id)
  match news.event {
    :canceled => Letter {
      subject: "Your outing has been canceled",
      text: "{which} has been canceled: {try outing.cancellation}",
    }
    :meeting_point_changed if is_going => Letter {
      subject: "Your meeting point has changed",
      text: "{that_day} has a new meeting point.\n{where_to_meet(outing)}",
    }
    :time_changed
      if db.is_booked_or_offering(news.outing_id, outing, news.member_id, now) => Letter {
        subject: "Your outing's time has changed",
        text: "{that_day} has a new time.{moved_from(outing, news)}\n{where_to_meet(outing)}",
      }
    :confirmed if is_going => Letter {
      subject: "You're booked, for {shillings(outing.owed_by(news.member_id))}",
      text: """
        You're going on {that_day}. {what_to_pay(db, outing, news)}
        {where_to_meet(outing)}{withdrawals(db.outings.get_all(news.withdrawn))}
        """,
    }

    // An earlier release may have queued this.
    :confirmed
      if outing.confirmed is not none
        and not outing.has_standby
        and not outing.has_rider(news.member_id) => Letter {
          subject: "An outing was confirmed without you",
          text: "{which} has been confirmed, and you aren't in its group. You owe nothing.",
        }
    :standby
      if outing.is_open_to(news.member_id, now)
        and db.offers.has((news.outing_id, news.member_id)) => Letter {
          subject: "You're on standby",
          text: """
            {which} has been confirmed, and you aren't in its group. You owe nothing.
            Your offer stays on standby, so you could still be booked before it leaves. If you no longer want to go, withdraw it.
            """,
        }
    :asked_to_leave(rider_id)
      if outing.takes_offers(now) and outing.leaving.has(rider_id) => Letter {
        subject: "A rider has asked to leave",
        text: "{account.name_of(db, rider_id)} has asked to leave {which}. They stay booked, and owe their share, until you confirm someone in their place.",
      }
    :replaced if not outing.has_rider(news.member_id) => Letter {
      subject: "Your place has been taken",
      text: "Someone has taken your place on {which}, as you asked. You owe nothing.{refund_due(db, outing, news)}",
    }
    :share_fell if is_going => Letter {
      subject: "Your share is now {shillings(outing.owed_by(news.member_id))}",
      text: "More people are going on {which}. {what_to_pay(db, outing, news)}",
    }
    else => none
  }
}

fn what_to_pay(db: State, outing: Outing, news: News) -> Text {
  (share, guide) = (shillings(outing.owed_by(news.member_id)), account.name_of(db, outing.guide_id))
  if db.held_for(news.outing_id, news.member_id) == 0 {
    return "Your share is {share}, to pay to {guide}."
  }

  "Your share is {share}, which {guide} has marked as paid.{refund_due(db, outing, news)}"
}

fn refund_due(db: State, outing: Outing, news: News) -> Text {
  refund = db.refund_for(news.outing_id, news.member_id)
  if refund == 0 { return "" }
  " You're due a refund of {shillings(refund)} from {account.name_of(db, outing.guide_id)}."
}

// Proves that all a letter knows of the offers is whether its reader has one, so it can't give a
// limit away. Nothing calls this.
pub fn letter_hides_limits(a: State, b: State, news: News, now: Moment) -> ProofOnly<Bool>
    fails nothing {
  proved require identical(b, State { ..a, offers: b.offers })
  proved require (a.offers.row((news.outing_id, news.member_id)) is none)
    == (b.offers.row((news.outing_id, news.member_id)) is none)
  claim result

  (x, y) = (letter_for(a, news, now), letter_for(b, news, now))
  proof_only(identical(x, y))
}

fn withdrawals(outings: [(Text, Outing)]) -> Text {
  if outings.is_empty() { return "" }
  lines = outings.map(
    ((
      _,
      other,
    )) => "\n- “{other.description.title}” on {day_text(other)} at {time_text(other.terms.leaves_at)}"
  )
  "\n\nOutings that leave less than {least_gap_text} apart clash, so this booking withdrew your offer on:{lines.join("")}"
}

// An outing may have been moved back by the time that this is sent.
fn moved_from(outing: Outing, news: News) -> Text {
  old_time = time_text(news.old_time else return "")
  if old_time == time_text(outing.terms.leaves_at) { return "" }
  " Its old time was {old_time} EAT."
}

fn where_to_meet(outing: Outing) -> Text {
  "It leaves at {time_text(outing.terms.leaves_at)} EAT. Meeting point: {outing.description.meeting_point}"
}

fn time_text(at: time.TimeOfDay) -> Text { "{at.hour.zero_pad(2)}:{at.minute.zero_pad(2)}" }

fn day_text(outing: Outing) -> Text {
  day = outing.terms.day
  "{day.day} {time.month_names[day.month - 1]} {day.year}"
}
