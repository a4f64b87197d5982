// Emails people when an outing is confirmed or canceled, and when its group, its time or its
// meeting point changes, since they may be out of reach of the board for days. Each mail is saved
// as a job by the change that causes it, and is written as it's sent, in the words of letters.stet.
part letters

import error
import json { Json }
import smtp
import time
import server/jobs
import server/mail
import server/saved_state { Tx }
import ../share/money { shillings }
import ../share/plan { least_gap_text }
import ./account
import ./mail_settings { Mailer }
import ./state { database, is_booked, Outing, State }

pub type Event =
  | confirmed
  | canceled
  | meeting_point_changed
  | standby
  | asked_to_leave(rider_id: Text)
  | replaced
  | share_fell
  | time_changed

// A new meeting point keeps its old name on the disk, where mail may be waiting under it.
pub Event is Json {
  is_saved = true
  meeting_point_changed as "moved"
}

// `withdrawn` has the ids of the outings on which a booking withdrew this person's offers.
// `old_time` is the one that the outing was moved from, which earlier releases didn't save.
data News {
  event: Event,
  outing_id: Text,
  member_id: Text,
  withdrawn: List<Text> = [],
  old_time: time.TimeOfDay? = none,
}

News is Json { is_saved = true }

data NewsMails {}

NewsMails is jobs.Queue {
  name = "outing_news"
  Value = News
}

// A booking and a move have more to say, so each has its own function below.
pub fn tell(edit tx: Tx, event: Event, outing_id: Str, member_ids: [Text]) {
  proved require event is not :confirmed | :time_changed

  for member_id in member_ids { queue(edit tx, News { event, outing_id, member_id }) }
}

pub fn tell_of_booking(edit tx: Tx, outing_id: Str, member_id: Str, withdrawn: List<Text>) {
  queue(edit tx, News { event: :confirmed, outing_id, member_id, withdrawn })
}

pub fn tell_of_move(edit tx: Tx, outing_id: Str, member_ids: [Text], old_time: time.TimeOfDay) {
  for member_id in member_ids {
    queue(edit tx, News { event: :time_changed, outing_id, member_id, old_time })
  }
}

fn queue(edit tx: Tx, news: News) { NewsMails {}.add(edit tx, news.member_id, news) }

// Sends the mail until the server stops. account_mail logs what's wrong with the settings.
pub fn send_all() {
  (mailer, site_url) = (mail_settings.mailer(), mail_settings.site_url()) catch _ { return }

  // By default one refusal ends a job, but it may only mean a sending limit or a full mailbox.
  // Each person's mails go one at a time, so that a slow one with an old time or meeting point
  // can't arrive after a newer one.
  options = jobs.Options { give_up: :not_ever, max_concurrent_per_owner: 1 }
  NewsMails {}.run_calls(database, :one_peer, options: options, job => {
    send(mailer, site_url, job.value)
  })
}

fn send(mailer: Mailer, site_url: Href, news: News) {
  // Success ends the job, so nobody may be passed over while there's something to tell them.
  claim if succeeds { mail.try_send returned :done(_) or letter_for returned none }

  // No letter goes that was written more than three days after its outing was due to leave.
  claim before mail.try_send(_, _) {
    last letter_for(db, _, now) returned _
      and db.outings.row(news.outing_id) is some(saved)
      and not is_over_three_days_after(saved, now)
  }

  letter = letter_if_in_time(database.state(), news, Clock.now()) else return

  // A disabled person keeps their bookings and can't sign in, so mail is all that can reach them.
  member = database.members().get(news.member_id)
    else panic("only an account that has never signed in is removed")
  address = smtp.Address.parse_international(member.name)
    else fail jobs.give_up(error.other("the address isn't valid"))

  link: Href = "{site_url}/outings/{news.outing_id}"
  message = smtp.Mail {
    sender: smtp.Mailbox { name: "If Enough of Us Go", address: mailer.sender },
    to: [smtp.Mailbox { name: "", address }],
    subject: letter.subject,
    text: "{letter.text}\n\n{link}\n",
  }

  with mail.Transport = mailer.relay { jobs.require_sent(mail.try_send("", message)) }
}

// This has its own figure, so that a slip in `tried_after_departure` breaks the claim above.
spec fn is_over_three_days_after(outing: Outing, now: Moment) -> Bool {
  now > outing.terms.departure() + 3 * 24h
}

// A mail is still tried for three days after its outing, since it may be about a share or a refund.
const tried_after_departure = 3 * 24h

// Giving up is logged.
fn letter_if_in_time(db: State, news: News, now: Moment) -> Letter? {
  outing = db.outings.get(news.outing_id) else panic("an outing is never removed")
  if now > outing.terms.departure() + tried_after_departure {
    fail jobs.give_up(
      error.other(
        "a mail about outing {news.outing_id} wasn't sent, as that was due to leave over three days ago"
      )
    )
  }

  letter_for(db, news, now)
}

// Returns none if the news is no longer true. The claims spell out their own words and conditions,
// so that they don't share a mistake with the two functions that this calls.
fn letter_for(db: State, news: News, now: Moment) -> Letter? {
  // Just the riders of an outing that's still on are told that they're booked, at the saved share.
  claim if news.event is :confirmed
      and db.outings.row(news.outing_id) is some(saved)
      and saved.confirmed is some(booked)
      and booked.riders.has(news.member_id)
      and saved.cancellation is none {
    result?.subject == "You're booked, for {shillings(booked.share)}"
  } else {
    result?.subject.starts_with("You're booked") != true
  }

  // Every letter gives its outing's day, and its time as it is now.
  claim if result is some(letter) and db.outings.row(news.outing_id) is some(saved) {
    (day, at) = (saved.terms.day, saved.terms.leaves_at)
    letter.text.contains("{day.day} {time.month_names[day.month - 1]} {day.year}")
      and letter.text.contains("{at.hour.zero_pad(2)}:{at.minute.zero_pad(2)} EAT")
  }

  // The letter about a new meeting point gives it as it is now.
  claim if news.event is :meeting_point_changed
      and result is some(letter)
      and db.outings.row(news.outing_id) is some(saved) {
    letter.subject == "Your meeting point has changed"
      and letter.text.ends_with("Meeting point: {saved.description.meeting_point}")
  }

  // So does the one about a new time, with the time too.
  claim if news.event is :time_changed
      and result is some(letter)
      and db.outings.row(news.outing_id) is some(saved) {
    at = saved.terms.leaves_at
    letter.subject == "Your outing's time has changed"
      and letter.text.ends_with(
        "It leaves at {at.hour.zero_pad(2)}:{at.minute.zero_pad(2)} EAT. Meeting point: {saved.description.meeting_point}"
      )
  }

  // The one about a share gives that as it is now.
  claim if news.event is :share_fell and result is some(letter) {
    db.outings.row(news.outing_id)?.confirmed is some(booked)
      and letter.subject == "Your share is now {shillings(booked.share)}"
  }

  // There's a letter just when the news is still true.
  claim if db.outings.row(news.outing_id) is some(saved) {
    (result is not none) == match news.event {
      :canceled => saved.cancellation is not none
      :meeting_point_changed | :share_fell => is_booked(saved, news.member_id)
      :confirmed => is_booked(saved, news.member_id)
        or (saved.confirmed is not none
          and not saved.has_standby
          and not saved.has_rider(news.member_id))
      :time_changed => db.is_booked_or_offering(news.outing_id, saved, news.member_id, now)
      :replaced => not saved.has_rider(news.member_id)
      :asked_to_leave(rider_id) => saved.takes_offers(now) and saved.leaving.has(rider_id)
      :standby => saved.is_open_to(news.member_id, now)
        and db.offers.row((news.outing_id, news.member_id)) is not none
    }
  }

  outing = try db.outings.get(news.outing_id)
  if is_still_true(db, outing, news, now) { write_letter(db, outing, news) } else { none }
}

// This alone decides whether a mail that's in time is sent or skipped. A booking that was canceled
// before its mail could go, say, would otherwise send someone to an empty gate.
fn is_still_true(db: State, outing: Outing, news: News, now: Moment) -> Bool {
  (id, reader) = (news.outing_id, news.member_id)
  match news.event {
    :confirmed => outing.has_booking_for(reader) or was_left_out_for_good(outing, reader)
    :canceled => outing.cancellation is not none
    :meeting_point_changed | :share_fell => outing.has_booking_for(reader)
    :time_changed => db.is_booked_or_offering(id, outing, reader, now)
    :standby => outing.is_open_to(reader, now) and db.offers.has((id, reader))
    :asked_to_leave(rider_id) => outing.takes_offers(now) and outing.leaving.has(rider_id)
    :replaced => not outing.has_rider(reader)
  }
}

// Before there was standby, those who were left out were sent `:confirmed` too.
fn was_left_out_for_good(outing: Outing, person_id: Str) -> Bool {
  outing.confirmed is not none and not outing.has_standby and not outing.has_rider(person_id)
}

// Proves that all a letter knows of the offers is whether its reader has one, so it can't give a
// limit away. Nothing calls this.
pub fn letter_hides_limits(a: State, b: State, news: News, now: Moment) -> ProofOnly<Bool>
    fails nothing {
  proved require identical(b, State { ..a, offers: b.offers })
  proved require (a.offers.row((news.outing_id, news.member_id)) is none)
    == (b.offers.row((news.outing_id, news.member_id)) is none)
  claim result

  (x, y) = (letter_for(a, news, now), letter_for(b, news, now))
  proof_only(identical(x, y))
}
