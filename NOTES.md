# Notes

## Open questions
SPEC.md leaves these open. Each has the answer that the app gives today.

- **Can someone drop out of a confirmed outing?** Not in the app, since the others' shares would
  rise. They talk to the guide, who can cancel it and post it again.
- **Should a cancellation's mail name the offers that the booking withdrew?** It doesn't. So if an
  outing is canceled before its booking's mail could go, which skips that mail, only the board shows
  its riders that those offers are gone.

## Rules that must always hold

### The group
1. Nobody is included at a share above their own limit.
2. Everyone in the group pays the same share: the cost divided among them, rounded up to a whole
   shilling.
3. The group fits the window places, and no larger group could afford its share.
4. When more people can afford the share than there are places, the earlier offers go. A new offer
   joins the end of the line, so there's never a tie. A limit below the lowest share, which is that
   of a full vehicle, holds no place: raising it to that share or more joins the end of the line too.
   Every other change of a limit keeps its place, and withdrawing gives it up. So nobody who would go
   loses their place because someone else makes an offer or raises a limit.
5. A confirmation fails if the group or its price isn't the one that the guide was shown.
6. An outing is only confirmed while it's open. After that, its group and its price never change.

### Offers
7. Nobody is shown or mailed anyone else's limit, whether the outing is open or over. That includes
   guides and admins. The most that can be worked out, as by trying offers from spare accounts, is
   which two neighboring shares a limit lies between.
8. Nobody makes or changes an offer for someone else, and a guide can't offer on their own outing.
   There are two exceptions, and both only remove offers. Disabling an account withdraws its open
   offers. Confirming an outing withdraws its riders' offers on open outings that clash with it.
9. Offers can't be made, changed or withdrawn once the outing is confirmed, is canceled or was due
   to leave.
10. An outing's day, time, cost and places don't change while it has an offer.

### Clashes
11. No confirmation books someone who has a booking that clashes, even if two guides confirm at once.
    README.md says when outings clash. The one exception is a clash that was saved before this rule.
12. While someone is booked, their offer on an outing that clashes is refused, and nobody else is told
    of that booking.

### Who may see and do what
| Who | Sees | Does |
|-|-|-|
| A visitor | Only the sign-in form | Joins, as a photographer |
| A photographer | Every outing, how many have offered, how many would go and at what share. Their own limit, and whether they would go. Once they're confirmed, who goes with them, and whether their own share is marked as paid | Makes, changes and withdraws their own offers |
| A guide | The same, and on their own outings, the names of the group and who has paid | The same, and posts outings. Edits, confirms and cancels their own, and marks their riders as paid |
| An admin | The same as a guide, and everyone's name and email address | The same as a guide. Invites people, gives roles, disables accounts, and cancels any outing |

## Other rules that a user would notice
- Money is in Kenyan shillings, and days and times are in East Africa Time (UTC+3).
- An outing has 1 to 30 window places. A cost or a limit is 1 to 100,000,000 whole shillings.
- An outing can only be posted for a time that's still to come.
- A group can be one person, if their limit covers the whole cost.
- Rounding up can collect a few shillings more than the cost. The guide keeps them.
- A guide can edit an outing's description, or cancel it with a reason, while it's open. Once it's
  confirmed, they can until the end of its day. Canceling is final.
- A group that changes and then changes back can be confirmed, though a screen that showed the change
  stops the first try. Signing in again counts as loading the screen.
- A cancellation lets its riders offer on outings that clashed with it, but restores no offer.
- Guiding an outing isn't a booking.
- Clashes that were saved before rule 11 are left alone. So an offer that already clashed with a
  booking still counts, and can be confirmed. Its owner can withdraw it, but can't change its limit.
- Someone who has offered on another outing that day, or on one that clashes across midnight, is
  warned of the rule. A booking's mail names the outings on which it withdrew its reader's offers.
- An outing that isn't confirmed by the time that it was due to leave doesn't go, and nobody is mailed.
- A guide who is made a photographer can't post any more, but still runs the outings that they have.
- A disabled guide's outings wait for an admin to cancel them. Until then, or until they lapse, they
  take offers that nobody can confirm, and their riders are still told to pay that guide.
- Names needn't differ, and can change after a booking, though they're all that a guide sees of a rider.
- Everyone who offered is emailed when an outing is confirmed, whether they go or not. When one is
  canceled, those who were booked or still offering are emailed, and so is its guide if an admin did it.
  When a confirmed outing's meeting point changes, each rider is emailed, and nobody else. That mail
  has the meeting point as it is at sending, and is skipped if the outing has since been canceled.
  No other edit mails anyone. These mails also go to anyone whose account has since been disabled.
- A mail about an outing is tried until three days after it was due to leave, even if the relay
  refuses it. Only the server's log says when one can't be sent.
- No money passes through the app. A guide ticks off each share that's paid, and the ticks stay after
  a cancellation, as the list of refunds.
