# Reviews

The bugs below have since been fixed, and the owner has answered the questions. NOTES.md has the
rules as they are now.

## 9 January 2027, at 8cff920

Two bugs, both on the page, and five questions for the owner. Unless it says otherwise, Gus's
"Lions" costs 24,000, has 2 places, and leaves at 06:00.

### Bugs, worst first
**1. The header's "Outings" link does nothing.**
- Input: sign in, open "Your outings", "People" or any outing, and click "Outings" in the header.
- Right answer: the board opens. It's the app's main screen, and this is the link that's named for it.
- What happened: in Chromium, against the built server, the screen and the address stayed as they
  were, with no message, and the page threw an uncaught error. In a scene, `tab.click("Outings")`
  panics with "this link has data that doesn't fit in its address". The app's title still leads to
  the board.

**2. A proposal that has changed since the screen was loaded can be confirmed at the first try.**
- Input: Ann and Bo are booked, Cy and Di are on standby with 12,000, and Bo has asked to leave. Gus
  loads his screen, which proposes Cy for Bo. Cy withdraws. Eleven minutes later, without reloading,
  Gus ticks Ann as paid, and then presses "Confirm the change" and "Confirm".
- Right answer: that try fails. SPEC.md says that a confirmation fails if the group has changed since
  the screen was loaded, and the ticket for standby said the same of a proposal. It does fail without
  the tick, or if the tick comes after one minute.
- What happened: Di was booked and Bo replaced. The harm is small, as the screen and the question
  both named Di by then.

### For the owner to decide
Each follows NOTES.md, and each could hurt someone.

1. **Should a double click on "Paid" erase a refund?** With 4 places, Ann is ticked at 12,000. Cy
   joins, the share falls to 8,000, and Ann is due 4,000. Gus double-clicks her box, or unticks it by
   mistake and ticks it again. She's still shown as paid, but the 4,000 is gone from his screen and
   hers. Nothing asks or warns, and nothing can put it back. An untick from a screen that doesn't show
   the refund yet clears it too.
2. **How does a guide record a payment that was made before a proposal, but not yet ticked?** With 4
   places, Ann and Bo have each handed Gus 12,000. Before ticking them, he confirms Cy and Di for Bo,
   at 8,000. Ann's tick now records 8,000, and Bo's is refused. So the 16,000 that he owes them is
   never shown as a refund.
3. **Should an offer of KSh 1 stop a move?** Ann and Bo are booked. Cy, who is booked on another
   outing at 09:00, offers 1 on Lions, and could never go at that. Gus's moves to 06:01, 07:30 and
   11:59 are all refused, and he isn't told whom to ask. An offer of 1 that Ann has on an outing at
   09:00 stops a move to 06:30 too. This is the open question in NOTES.md.
4. **May a guide find a rider's other booking?** Ann is Gus's only rider, and is also booked on Hal's
   outing at 14:20. Gus tries 11:21, 14:00 and 17:19. Each is refused, so nothing is saved and nobody
   is mailed. That points to 14:20, and the board shows which outing leaves then. Rule 12 says that
   nobody else is told of her booking.
5. **Should a rider be able to mail the guide without limit?** Asking to leave and taking it back 50
   times, in a few seconds, sent Gus 50 mails.

### What else was tried, and held
- On the built server, with a local SMTP relay: 150 drawn outings against a brute-force search, with
  limits a shilling either side of a share, and 25 races of two moves and two confirmations.
- Titles and meeting points with line breaks, NUL, mail commands, HTML and 80 emoji. The largest
  cost, and a move to the last instant of the year 9999.
- Twenty refused mailboxes among forty, and a kill straight after a move. The others' mail wasn't
  held up, and in the end everyone's last mail had the true time.
- 1,200 outings with 30,000 offers. The board's query took 24 ms, and a restart 0.1 s.
- In scenes: the edit form against another edit, a new offer, a reload, and late or lost calls. A
  group that changes under an open question, also across a restart, a new sign-in or a tick on its
  way. Double presses, oddly written amounts, and other languages and time zones.
- Headlines and badges while an outing is open, on standby, canceled and gone, and a screen that's
  left open as its outing lapses.
- Inviting an address that's taken, joining with one that's invited, and an admin demoting themselves.

## 9 January 2027, a second review, at dabed84

The code is as it was above, so those bugs and questions stand. I looked elsewhere, and found one
minor bug and seven more questions. "Lions" is as above, and leaves on 6 March.

### Bug
**Minor: a mail can be sent weeks after its outing.**
- Input: in a scene, Ann alone offers 24,000 on Lions with 1 place, and Gus confirms her on 1 March
  while the relay is down. The server is then killed, and started on 21 March with the relay working.
- Right answer: no mail. NOTES.md says that one is tried until three days after its outing was due to
  leave.
- What happened: on 21 March Ann was mailed "You're going on “Lions” on 6 March 2027. Your share is
  KSh 24,000, to pay to gus."

### For the owner to decide, worst first
NOTES.md allows each, and each could hurt someone.

1. **Should "Mark as paid back" ask first, or be undoable?** With 4 places, Ann and Bo are ticked at
   12,000, and Cy and Di replace Bo at 8,000. Ann is due 4,000 and Bo 12,000. In Chromium, Gus clicks
   Ann's button, and clicks the same spot again 0.7 seconds later. Bo's button has moved there, so his
   12,000 goes from both their screens. Nothing asks, and Gus can't tick him again, as he isn't
   booked. A quick double click is safe.
2. **Should a mail say which of two outings it means?** Ann is booked on two outings called "Lions",
   at 06:00 and 15:00, as "Post it again" invites. Whichever Gus cancels, she reads "“Lions” on 6 March
   2027 has been canceled". Whichever he moves to 10:30, she reads that it "has a new time". Only the
   link differs, so away from the board she could miss the one that's still on.
3. **How little notice may a guide give?** Lions leaves at 15:00, Bo has asked to leave, and Cy is on
   standby. At 04:00 Gus moves it to 04:02, and confirms Cy for Bo. Three minutes later Cy can't ask to
   leave, and reads "That price is final. Pay it to gus.", for a time that he never offered on.
4. **Should a night outing be cancelable after midnight?** Ann and Bo are booked on one at 23:30, Ann
   has paid, and the vehicle won't start. At 00:01 neither Gus nor an admin can cancel it. So Ann gets no
   refund on her screen, and Bo is still told to pay. An outing at 06:00 has 18 hours for this.
5. **Should a cancellation's mail name the refund?** Ann has paid 12,000, and is then disabled. Gus
   cancels. Her mail says nothing of the money, and she can't sign in to see it. If Gus is the one who's
   disabled, and an admin cancels, his mail doesn't either. Only Ann is then shown the refund, and
   nobody can mark it as paid back.
6. **Should someone always be told of an offer that a booking withdrew?** Ann offers on Lions and on
   Hal's "Cheetahs", both at 06:00. While the relay is down, Gus confirms her and then cancels. Her only
   mail is the cancellation. Her offer on Cheetahs is gone, and so is Cheetahs from "Your outings", with
   no word of why.
7. **Should half of a new day and time be saved?** With no offers, Gus types 7 March and 15:00 on the
   edit form. Ann's offer arrives, and he presses Save. Lions moves to 15:00 on 6 March, which he never
   chose. The form had by then said that the day was fixed, and a notice quoted what he'd typed.

### What else was tried, and held
- Upgrades of the built server from 43aff3e, 0a13874 and 5a52ca1, each with a tick, offers on outings
  that clash, and waiting mail, and then moves and a cancellation.
- A journal that's emptied, corrupted or removed, which stops the server, and one that's cut short,
  which starts with what's left and says so in the log. A second server on the same folder, a linked
  folder, no settings, a photographer's address as ADMIN_EMAIL, and three forms of SITE_URL.
- Limits in the screens that the server draws, for five kinds of reader, and in the log, the browser's
  storage, and Back after signing out. A script as a title, a call from another site, and one
  idempotency key from two people.
- Signing in and offering before the script has come. The press does nothing, and nothing typed gets
  into the address.
- 420 offers that raced their owner's disabling, and one whose body came after it. None was left.
- Seven mailboxes answering 450, 451, 452 or 550, with 200 mails waiting for one of them. Another
  rider's mail still went at once. Line breaks and NUL in a name and in a cancellation's reason.
- 1,000 people offering on one outing of 30 places. Confirming it, moving it and confirming a proposal
  each took under 40 ms, and 2,000 mails took 7 s. Its screens with 30 long names, also on a phone.
- In scenes: a group that changes while the guide's tab is offline or hidden, a withdrawal that's
  overtaken by the confirmation, a limit that's changed elsewhere, and ticks and refunds on a bad
  network. Invitations that are expired, disabled, repeated, or withdrawn after they were accepted.
- Six runs of random steps in Chromium, in five tabs, with no panic. That was in a copy without the
  dead "Outings" link, which I saw fail again in the program as it's committed.
