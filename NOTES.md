# Notes

## Rules that must always hold
A rider is someone in an outing's confirmed group, and is booked unless it has been canceled.

### The group
1. Nobody is included at a share above their own limit.
2. Everyone in the group pays the same share: the cost divided among them, rounded up to a whole
   shilling.
3. The group fits the window places. When it's confirmed, no larger group could afford its share, and
   a proposal has the most newcomers who fit and can all afford theirs.
4. When more people can afford the share than there are places, the earlier offers go. A new offer
   joins the end of the line, so there's never a tie. A limit below the lowest share, which is that
   of a full vehicle, holds no place: raising it to that share or more joins the end of the line too.
   Every other change of a limit keeps its place, and withdrawing gives it up. So nobody who would go
   loses their place because someone else makes an offer or raises a limit.
5. A confirmation fails if the group or its price isn't the one that the guide was shown. So does a
   proposal's, if who joins, who leaves or the share isn't. The first try also fails if the screen has
   shown a change since it was loaded, even one that has changed back, however long the guide has
   waited, and whatever they've ticked or refunded since. The next try works. A change that comes with
   signing in again counts as loaded, but one that was shown before still stops that try, unless the
   page was reloaded.
6. An outing is only confirmed while it's open. After that, its group only changes when its guide
   confirms a whole proposal, before it's due to leave. Once someone is booked, their share never
   rises, and they never leave the group without having asked to. Newcomers first replace those who
   have asked, earliest standing request first, and only then fill empty windows. An outing that was
   confirmed before there was standby stays closed, and its group never changes, though it can be moved.

### Offers
An offer is on standby if its outing is confirmed, and its owner isn't a rider. Until that outing is
canceled or due to leave, every rule about an open offer holds for it too.

7. Nobody is shown or mailed anyone else's limit, whether the outing is open or over. That includes
   guides and admins. The most that can be worked out, as by trying offers from spare accounts, is
   which two neighboring shares a limit lies between.
8. Nobody makes or changes an offer for someone else, and a guide can't offer on their own outing.
   There are two exceptions, and both only remove offers. Disabling an account withdraws its open
   offers. Confirming an outing or a proposal withdraws the open offers that clash, of those whom it
   books. A rider who asks to leave gives up their own offer, which goes when they're replaced.
9. Offers can't be made, changed or withdrawn once the outing is canceled or was due to leave, or by
   someone who is booked on it. Requests to leave and proposals close at the same time.
10. An outing's day, cost and places don't change while it has an offer.

### Clashes
11. No confirmation books someone who has a booking that clashes, even if two guides confirm at once.
    Guiding an outing isn't a booking. The one exception is a clash that an earlier release saved. Its
    offer still counts, and can be confirmed, from standby too. Its owner can withdraw it, but can't
    change its limit.
12. While someone is booked, their offer on an outing that clashes is refused, and nobody else is told
    of that booking. But a refused move (rule 17) tells a guide that someone has other plans near a
    time. It names nobody and no outing, and doesn't say whether that's a booking or an offer, though
    by trying several times the guide may work out the outing, and in a small group the person.

### Leaving and money
13. Only a rider makes or takes back their own request to leave, and only they and the guide see whose
    it is. Until they're replaced, they stay booked and owe their share.
14. The amount held for someone changes only when the guide ticks, unticks or refunds them, which they
    can still do after departure or a cancellation. No press takes a refund away, unless the guide was
    shown that person and that amount, and agreed.
    - A tick records a rider's share at that moment, unless something is already held for them. So a
      payment has to be ticked before a proposal is confirmed, for its refund to show, and someone who
      was replaced can't be ticked. A tick from before amounts were recorded counts as the share.
    - An untick clears the amount, with any refund in it.
    - "Mark as paid back", and unticking someone who is due a refund, ask first. Declining changes
      nothing. A tick, or any other untick, asks nothing.
    - A tick or a refund fails if its amount isn't the one that the guide was shown. So does an untick
      if that rider's refund isn't, even if the guide was shown none.
15. Whatever is held beyond what someone owes is a refund, which only they and the guide see. Nobody
    owes anything once they're replaced, or after a cancellation, so all of a tick on a canceled outing
    is a refund. Someone who is booked again before they're paid back counts as paid.

### Moving the time
16. Only its guide moves an outing, whether it's open or confirmed, and only until it's canceled or due
    to leave. The new time is on the same day, and is still to come, however soon. All that closes at
    departure then closes at the new time. A move never changes who is booked, their share, the money
    held, an offer or a request to leave.
17. No move gives anyone a clash that they didn't have, between a booking and another booking or an open
    or standby offer. Such a move is refused. So one person can keep a guide from a time, even with an
    offer that's too low to go.
18. Once the mail has gone, the latest departure time that each rider was given is the true one.

### Mail and links
19. A mail about an outing gives its day, and has the time of departure, any amounts and any meeting
    point as they are at sending. It's tried until three days after the outing was due to leave, even if
    the relay refuses it, and never goes later. Only the server's log says when one can't be sent. It's
    skipped if its news is no longer true:
    - one about a booking, a share or a meeting point, once its reader isn't booked;
    - one about the time, once its reader is neither booked nor still offering;
    - one about standby or a request to leave, once that has ended or closed;
    - "Your place has been taken", once its reader is a rider again.
20. Every link in the app opens the screen that it names.

### Who may see and do what
| Who | Sees | Does |
|-|-|-|
| A visitor | Only the sign-in form | Joins, as a photographer |
| A photographer | Every outing, how many have offered, how many would go or join and at what share, and how many places can be had. Their own limit and refund, and whether they would go. While they're booked, who goes with them, whether their own share is marked as paid, and whether they'd be replaced | Makes, changes and withdraws their own offers. Asks to leave, and takes that back |
| A guide | The same, and on their own outings, the names of the group, who has asked to leave, who would join and leave, who has paid, and the refunds | The same, and posts outings. Edits, moves, confirms and cancels their own, confirms their proposals, and marks shares as paid and refunds as paid back |
| An admin | The same as a guide, and everyone's name and email address | The same as a guide. Invites people, gives roles, disables accounts, even another admin's, and cancels any outing |

## Other rules that a user would notice

### Outings
- Money is in Kenyan shillings, and days and times are in East Africa Time (UTC+3).
- An outing has 1 to 30 window places. A cost or a limit is 1 to 100,000,000 whole shillings.
- An outing can only be posted for a time that's still to come. If it isn't confirmed by then, it
  doesn't go.
- A group can be one person, if their limit covers the whole cost.
- Rounding up can collect a few shillings more than the cost. The guide keeps them.
- A guide can edit an outing's description, or cancel it with a reason, while it's open. Once it's
  confirmed, they can until the end of its day. So nobody can cancel one at 23:30 after midnight, and
  its riders then still owe their shares. Canceling is final.
- An offer fails if its screen shows an old day, time, cost or number of places.
- If an offer arrives while a guide is typing a new day and time, the form says that the day is fixed,
  and Save moves the outing to that time on the old day.
- Someone who has offered on another outing that day, or on one that clashes across midnight, is
  warned that outings can clash.
- An offer that a booking withdrew never comes back. Its owner can offer again once they're replaced,
  the booking is canceled, or a move ends the clash.

### Standby
- The places that can be had are the empty windows and the requests to leave, even while a proposal
  would fill them.
- Asking to leave again, while a request stands, keeps its place. Asking after taking it back goes last.
- On a guide's screen, a waiting proposal is above the riders.
- An outing stays among the own outings of someone who was replaced.

### Accounts
- A guide who is made a photographer can't post any more, but still runs the outings that they have.
- A disabled guide's outings wait for an admin to cancel them. Until then, or until they lapse, they
  take offers that nobody can confirm, and their riders are still told to pay that guide. Nobody can
  mark that guide's refunds as paid back.
- A disabled rider's request to leave still stands.
- Names needn't differ, and can change after a booking, though they're all that a guide sees of a rider.

### Who is mailed
Someone whose account has been disabled is mailed like anyone else. A lapse mails nobody, and nor does
any edit but those below.

| When | Who | What else the mail says |
|-|-|-|
| An outing is confirmed | Everyone who offered, that they're booked or on standby | A booking's mail names the offers that it withdrew, and any refund if its reader has already paid. No other mail names those offers, even if this one is skipped |
| A proposal is confirmed | Those who join, those who are replaced, and if the share fell, those who stay | Those who join get a booking's mail. The other two mails name any refund |
| A rider makes a new request to leave | The guide, however often that's done | It names the rider |
| A confirmed outing's meeting point changes | Each rider | An edit that also moves it sends both mails |
| An outing is moved | Everyone who is booked or still offering, on standby too | It gives the old time before the true one, unless they're the same, or a release that saved no old times queued it |
| An outing is canceled | Everyone who was booked or still offering, and its guide if an admin did it | It names no refund |
