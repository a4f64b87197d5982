# Reviews

## 9 January 2027, at 8cff920

Two bugs, both on the page, and five questions for the owner. Unless it says otherwise, Gus's
"Lions" costs 24,000, has 2 places, and leaves at 06:00.

### Bugs, worst first
**1. The header's "Outings" link does nothing.**
- Input: sign in, open "Your outings", "People" or any outing, and click "Outings" in the header.
- Right answer: the board opens. It's the app's main screen, and this is the link that's named for it.
- What happened: in Chromium, against the built server, the screen and the address stayed as they
  were, with no message, and the page threw an uncaught error. In a scene, `tab.click("Outings")`
  panics with "this link has data that doesn't fit in its address". The app's title still leads to
  the board.

**2. A proposal that has changed since the screen was loaded can be confirmed at the first try.**
- Input: Ann and Bo are booked, Cy and Di are on standby with 12,000, and Bo has asked to leave. Gus
  loads his screen, which proposes Cy for Bo. Cy withdraws. Eleven minutes later, without reloading,
  Gus ticks Ann as paid, and then presses "Confirm the change" and "Confirm".
- Right answer: that try fails. SPEC.md says that a confirmation fails if the group has changed since
  the screen was loaded, and the ticket for standby said the same of a proposal. It does fail without
  the tick, or if the tick comes after one minute.
- What happened: Di was booked and Bo replaced. The harm is small, as the screen and the question
  both named Di by then.

### For the owner to decide
Each follows NOTES.md, and each could hurt someone.

1. **Should a double click on "Paid" erase a refund?** With 4 places, Ann is ticked at 12,000. Cy
   joins, the share falls to 8,000, and Ann is due 4,000. Gus double-clicks her box, or unticks it by
   mistake and ticks it again. She's still shown as paid, but the 4,000 is gone from his screen and
   hers. Nothing asks or warns, and nothing can put it back. An untick from a screen that doesn't show
   the refund yet clears it too.
2. **How does a guide record a payment that was made before a proposal, but not yet ticked?** With 4
   places, Ann and Bo have each handed Gus 12,000. Before ticking them, he confirms Cy and Di for Bo,
   at 8,000. Ann's tick now records 8,000, and Bo's is refused. So the 16,000 that he owes them is
   never shown as a refund.
3. **Should an offer of KSh 1 stop a move?** Ann and Bo are booked. Cy, who is booked on another
   outing at 09:00, offers 1 on Lions, and could never go at that. Gus's moves to 06:01, 07:30 and
   11:59 are all refused, and he isn't told whom to ask. An offer of 1 that Ann has on an outing at
   09:00 stops a move to 06:30 too. This is the open question in NOTES.md.
4. **May a guide find a rider's other booking?** Ann is Gus's only rider, and is also booked on Hal's
   outing at 14:20. Gus tries 11:21, 14:00 and 17:19. Each is refused, so nothing is saved and nobody
   is mailed. That points to 14:20, and the board shows which outing leaves then. Rule 12 says that
   nobody else is told of her booking.
5. **Should a rider be able to mail the guide without limit?** Asking to leave and taking it back 50
   times, in a few seconds, sent Gus 50 mails.

### What else was tried, and held
- On the built server, with a local SMTP relay: 150 drawn outings against a brute-force search, with
  limits a shilling either side of a share, and 25 races of two moves and two confirmations.
- Titles and meeting points with line breaks, NUL, mail commands, HTML and 80 emoji. The largest
  cost, and a move to the last instant of the year 9999.
- Twenty refused mailboxes among forty, and a kill straight after a move. The others' mail wasn't
  held up, and in the end everyone's last mail had the true time.
- 1,200 outings with 30,000 offers. The board's query took 24 ms, and a restart 0.1 s.
- In scenes: the edit form against another edit, a new offer, a reload, and late or lost calls. A
  group that changes under an open question, also across a restart, a new sign-in or a tick on its
  way. Double presses, oddly written amounts, and other languages and time zones.
- Headlines and badges while an outing is open, on standby, canceled and gone, and a screen that's
  left open as its outing lapses.
- Inviting an address that's taken, joining with one that's invited, and an admin demoting themselves.
