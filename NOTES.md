# Notes

## Open questions
There are none.

## Rules that must always hold

### The group
1. Nobody is included at a share above their own limit.
2. Everyone in the group pays the same share: the cost divided among them, rounded up to a whole
   shilling.
3. The group fits the window places. When it's confirmed, no larger group could afford its share, and
   a proposal has the most newcomers who fit and can all afford theirs.
4. When more people can afford the share than there are places, the earlier offers go. A new offer
   joins the end of the line, so there's never a tie. A limit below the lowest share, which is that
   of a full vehicle, holds no place: raising it to that share or more joins the end of the line too.
   Every other change of a limit keeps its place, and withdrawing gives it up. So nobody who would go
   loses their place because someone else makes an offer or raises a limit.
5. A confirmation fails if the group or its price isn't the one that the guide was shown. So does a
   proposal's, if who joins, who leaves or the share isn't. The first try also fails if those have
   changed since the screen was loaded, however long the guide has waited, and whatever they've ticked
   or refunded since. The next try works.
6. An outing is only confirmed while it's open. After that, its group only changes when its guide
   confirms a whole proposal, before it's due to leave. Once someone is booked, their share never
   rises, and they never leave the group without having asked to. Newcomers first replace those who
   have asked, earliest standing request first, and only then fill empty windows. An outing that was
   confirmed before there was standby stays closed, and its group never changes.

### Offers
An offer is on standby if its outing is confirmed, and its owner isn't booked on it. Until that outing
is canceled or due to leave, every rule about an open offer holds for it too.

7. Nobody is shown or mailed anyone else's limit, whether the outing is open or over. That includes
   guides and admins. The most that can be worked out, as by trying offers from spare accounts, is
   which two neighboring shares a limit lies between.
8. Nobody makes or changes an offer for someone else, and a guide can't offer on their own outing.
   There are two exceptions, and both only remove offers. Disabling an account withdraws its open
   offers. Confirming an outing or a proposal withdraws the open offers that clash, of those whom it
   books. A rider who asks to leave gives up their own offer, which goes when they're replaced.
9. Offers can't be made, changed or withdrawn once the outing is canceled or was due to leave, or by
   someone who is booked on it. Requests to leave and proposals close at the same time.
10. An outing's day, cost and places don't change while it has an offer.

### Clashes
11. No confirmation books someone who has a booking that clashes, even if two guides confirm at once.
    README.md says when outings clash. The one exception is a clash that was saved before this rule.
12. While someone is booked, their offer on an outing that clashes is refused, and nobody else is told
    of that booking. But a refused move (rule 17) tells a guide that someone has other plans near a
    time. It names nobody and no outing, and doesn't say whether that's a booking or an offer, though
    by trying several times the guide may work out the outing, and in a small group the person.

### Leaving and money
13. Only a rider makes or takes back their own request to leave, and only they and the guide see whose
    it is. Until they're replaced, they stay booked and owe their share.
14. The amount held for someone changes only when the guide ticks, unticks or refunds them. A tick or
    a refund fails if its amount isn't the one that the guide was shown. So does an untick if that
    rider's refund isn't, even if the guide was shown none. No tick, untick or paying back takes a refund
    away, unless the guide was shown that person and that amount, and agreed.
15. Whatever is held beyond what someone owes is a refund, which only they and the guide see. Nobody
    owes anything once they're replaced, or after a cancellation.

### Moving the time
16. Only its guide moves an outing, whether it's open or confirmed, and only until it's canceled or due
    to leave. The new time is on the same day, and is still to come. A move never changes who is booked,
    their share, the money held, an offer or a request to leave.
17. No move gives anyone a clash that they didn't have, between a booking and another booking or an open
    or standby offer. Such a move is refused. So one person can keep a guide from a time, even with an
    offer that's too low to go. Two offers may clash, as ever.
18. Once the mail has gone, the latest departure time that each rider was given is the true one.

### Mail and links
19. A mail about an outing gives its day, and its time of departure as it is at sending. It
    never goes more than three days after the outing was due to leave.
20. Every link in the app opens the screen that it names.

### Who may see and do what
| Who | Sees | Does |
|-|-|-|
| A visitor | Only the sign-in form | Joins, as a photographer |
| A photographer | Every outing, how many have offered, how many would go or join and at what share, and how many places can be had. Their own limit and refund, and whether they would go. While they're booked, who goes with them, whether their own share is marked as paid, and whether they'd be replaced | Makes, changes and withdraws their own offers. Asks to leave, and takes that back |
| A guide | The same, and on their own outings, the names of the group, who has asked to leave, who would join and leave, who has paid, and the refunds | The same, and posts outings. Edits, moves, confirms and cancels their own, confirms their proposals, and marks shares as paid and refunds as paid back |
| An admin | The same as a guide, and everyone's name and email address | The same as a guide. Invites people, gives roles, disables accounts, and cancels any outing |

## Other rules that a user would notice
- Money is in Kenyan shillings, and days and times are in East Africa Time (UTC+3).
- An outing has 1 to 30 window places. A cost or a limit is 1 to 100,000,000 whole shillings.
- An outing can only be posted for a time that's still to come.
- A group can be one person, if their limit covers the whole cost.
- Rounding up can collect a few shillings more than the cost. The guide keeps them.
- A guide can edit an outing's description, or cancel it with a reason, while it's open. Once it's
  confirmed, they can until the end of its day. So nobody can cancel one at 23:30 after midnight, and
  its riders then still owe their shares. Canceling is final.
- A guide needn't give any notice. They can move an outing to a minute from now, and book someone from
  standby, who then owes the share.
- If an offer arrives while a guide is typing a new day and time, the form says that the day is fixed,
  and Save moves the outing to that time on the old day.
- After a move, all that closes at departure closes at the new time, and an offer from a screen that
  shows the old time fails. An outing that was confirmed before there was standby can be moved too.
- On a guide's screen, a waiting proposal is above the riders.
- A group that changes and then changes back can be confirmed, though a screen that showed the change
  stops the first try. Signing in again counts as loading the screen, though a change that it had
  already shown still stops that try, unless the page was reloaded.
- A cancellation lets its riders offer on outings that clashed with it, but restores no offer. Being
  replaced does the same, and the outing stays among that person's own. A move that ends a clash
  restores no offer either.
- The places that can be had are the empty windows and the requests to leave, even while a proposal
  would fill them.
- Asking to leave again, while a request stands, keeps its place and mails nobody. Asking after taking
  it back goes last, and mails the guide again, however often that's done. A disabled rider's request
  still stands.
- Guiding an outing isn't a booking.
- Clashes that were saved before rule 11 are left alone. So an offer that already clashed with a
  booking still counts, and can be confirmed, from standby too. Its owner can withdraw it, but can't
  change its limit. Such a clash doesn't stop a move.
- Someone who has offered on another outing that day, or on one that clashes across midnight, is
  warned of the rule. A booking's mail names the outings on which it withdrew its reader's offers.
  No other mail does, so if the booking's mail is skipped, they're never told of those offers.
- An outing that isn't confirmed by the time that it was due to leave doesn't go, and nobody is mailed.
- A guide who is made a photographer can't post any more, but still runs the outings that they have.
- A disabled guide's outings wait for an admin to cancel them. Until then, or until they lapse, they
  take offers that nobody can confirm, and their riders are still told to pay that guide.
- Names needn't differ, and can change after a booking, though they're all that a guide sees of a rider.
- Everyone who offered is emailed when an outing is confirmed, that they're booked or on standby. When
  one is canceled, those who were booked or still offering are emailed, and so is its guide if an admin
  did it. Nobody is still offering once it was due to leave. When a confirmed outing's meeting point
  changes, each rider is emailed, and nobody else. When an outing's time changes, everyone who is booked
  or still offering is, on standby too. An edit of both sends both mails, and no other edit mails anyone.
- The mail about a move gives the time that it was moved from, as the old time, before the true one. It
  leaves that out if it's the true time again, or if a release that saved no old times queued the mail.
- Confirming a proposal emails those who join and those who are replaced, and if the share fell, those
  who stay. The last two name any refund, as a booking's mail does for someone who has already paid.
- A cancellation's mail names no refund, even to a disabled rider or guide, who can't sign in to see it.
  Nobody can mark a refund as paid back while its guide is disabled.
- A mail has the amounts, the time and the meeting point as they are at sending, and is skipped if its
  news is no longer true. So one about a booking, a share or a meeting point is skipped once its reader
  has been replaced or the outing canceled, one about the time once the outing is canceled or its reader
  is neither booked nor still offering, one about standby or a request once that has ended or closed,
  and "Your place has been taken" once its reader is booked again. These mails also go to anyone whose
  account has since been disabled.
- A mail about an outing is tried until three days after it was due to leave, even if the relay
  refuses it. Only the server's log says when one can't be sent, or is dropped for being later than that.
- No money passes through the app. A tick records that the guide holds that moment's share, and
  unticking clears the amount, with any refund in it. Ticking someone who is already ticked changes
  nothing. A tick from before amounts were recorded counts as its outing's share.
- "Mark as paid back", and unticking someone who is due a refund, ask first, naming the person and the
  refund. Declining changes nothing. Ticking, and unticking someone who is due no refund, ask nothing.
- A payment has to be ticked before a proposal is confirmed, for its refund to show. Afterward a tick
  records only the new share, and someone who was replaced can't be ticked.
- Money can still be recorded after departure or a cancellation. A tick on a canceled outing records
  its last share, all of which is then a refund.
- Someone who is replaced and then booked again, before they're paid back, counts as paid.
