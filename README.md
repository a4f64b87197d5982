# If Enough of Us Go

An outing board for safari photographers. A guide posts a day's outing, with its cost and its window places, and photographers privately enter the most that they would pay. The app finds the largest group who can all afford an equal share, and shows each person whether they'd go and at what price, until the guide confirms. Everyone who offered is then emailed, as the riders are again if the meeting point changes, and the guide ticks off the shares as they're paid.

A guide can move an outing to another time that day, until it's canceled or due to leave. The line, the group and the ticks stay, and everyone who is booked or still offering is emailed.

Until it leaves, a confirmed outing's group can still change. Those who were left out, and latecomers, are on standby, and a rider can ask to leave. The app proposes the most newcomers who can afford the share, first in place of those who asked and then in empty windows, and the guide confirms the whole proposal. A share can fall but never rise, and whatever the guide holds beyond what someone owes is shown as a refund.

Outings have no end time, so two outings clash if they leave less than 3 hours apart, even across midnight. Being booked withdraws a person's open and standby offers that clash, and they can't make new ones unless that booking is canceled or they're replaced. A move that would give someone a clash with a booking is refused.

    ADMIN_EMAIL=you@example.com ADMIN_PASSWORD=a-long-password stet run

Open the address that it prints, and sign in. An admin can post outings, and makes others guides on the People screen. Anyone can join as a photographer, with a code that's mailed to them, which `stet run` prints instead. Admins can demote or disable each other. The built server also starts with no settings, but nobody can post until it has an admin, or join until it can send mail.

It's written in Stet, and its tests need Node 22.15 or later, and Chromium. `stet prove --thorough` and `stet test --thorough --scripts` check all that follows. NOTES.md has the rules, and the questions that SPEC.md leaves open. REVIEWS.md has what the last review found.

## What's proved
The proofs about calls begin when the server gets one. That the page sends what was typed, and names the group or the amount that it showed, is only tested.

**The group,** for any offers that are saved:
- Nobody is in it twice, or at a share above their own limit.
- The share is the cost divided among the group, rounded up to a whole shilling.
- The group fits the vehicle, and no larger one that fits could afford its share.
- Someone who can afford the share is only left behind if the vehicle is full of people who are ahead of them in line.

**A proposal** picks its newcomers from standby by the same four rules, with the cost divided among all who would then ride. They replace those who have asked to leave, earliest request first, and only then fill empty windows.

**What each person is shown:**
- Every outing has its group's real size and share, the person's own limit and refund, and whether they go, are waiting or are priced out. Which outings are in a list, and in what order, is only tested.
- While there's standby, it also has how many places can be had, how many would join and at what share, and whether this person would join or be replaced. That they're only told to wait when every place would be taken is only tested.
- Only an outing's guide and its riders are sent who goes. Only its guide is sent the proposal, and other people's payments, refunds and requests to leave.
- Each refund that's sent has the right amount. That none is left out, and that the right people are shown as paid or as asking to leave, are only tested.
- A person is told of a clashing booking just when it keeps them from offering, and it's always their own. A refused move does tell its guide that someone has other plans near that time.
- A photographer's headline and badge say "You'd go" or "You're booked" just when the server says so. The headline has the server's share, and tells waiting from being priced out. The rest of every screen is only tested.

**Mail about an outing:**
- Every one gives the outing's day and time of departure, as they are when it's written.
- "You're booked" is only written to a rider of an outing that's still on. That subject and "Your share is now" give the saved share.
- An edit of a confirmed outing's meeting point asks for a mail to just its riders. An edit of any outing's time asks for one to just those who are booked or still offering. No other edit asks for any, nor does a refused one.
- Both of those mails end with the meeting point as it is when they're written. In the one about the time, the true time comes just before that.
- None is given to the relay if it would be written more than three days after its outing was due to leave. That the log then says so is only tested.
- A try at sending only succeeds if the relay takes the mail, or if its news is no longer true, as NOTES.md lists.
- The rest is only tested: a mail's other wording and any refund or old time in it, who is mailed about anything but an edit, and queuing, addressing and retrying each mail. So it isn't proved that a mail reaches the right person, or that a rider's last one has the true time and meeting point.

**What's accepted:**
- A confirmation succeeds just when an open outing's guide names the best group at that moment, and its share. It saves just those, withdraws the riders' open and standby offers that clash, and changes no other offer.
- A proposal is confirmed just when its guide names who joins, who leaves and the share as they stand, before departure. It saves just that, and removes the offers of those who leave, and the newcomers' offers that clash. No other offer changes, and no payment.
- Asking to leave, or taking that back, succeeds just for a rider while there's standby. A new request goes last, and the others keep their order.
- An offer succeeds just when the outing is someone else's and is open or has standby, the person isn't booked on it or on one that clashes, and their screen had the current day, time, cost, places and limit. It's saved as sent, and no other offer changes.
- Nobody who would go, or would join from standby, loses their place to a new offer or a raised limit.
- Posting, editing, canceling and withdrawing succeed just when they're allowed and up to date, and save what was sent, with every field of an edit.
- A tick or a refund succeeds just when the outing's guide names a rider's share, or a refund that's due, as it stands. A tick records that share, unless something is already held, and a refund lowers what's held by just that amount.
- An untick succeeds just when the outing's guide names a rider's refund as it stands, or none if none is due. It clears all that's held for that rider.
- No tick, untick or paying back lowers any refund but the one whose owner and amount it names. That the page first asks the guide about just those is only tested.
- A move succeeds just when the outing's guide makes it from a form that's up to date, the outing isn't canceled, the old and new times are still to come, and it gives nobody a new clash with a booking. It changes no group, share, offer, request to leave or payment.
- Disabling someone withdraws all of their open and standby offers, and changes no other.

**Every change that the server can make,** by any route or job:
- A group is only confirmed while its outing is open, and only if it meets all four rules above. After that, it only changes while there's standby. Outings that were confirmed before the app had standby never get it.
- No rider's share rises, and nobody leaves a group without having asked to. A changed group fits, splits the cost equally, and has nobody above their own limit.
- Only a rider makes their own request to leave. It only goes when they take it back or are replaced.
- A new offer joins the end of the line. So does one that's raised from below a full vehicle's share to that share or more. Any other change keeps its place, and no two offers come to share a place.
- Nobody gains a clash between a booking and another booking, or an open or standby offer. So someone can only be booked twice through a clash that an earlier release saved, or if the server's clock is put back and reopens an outing.
- Offers only change while they're open or on standby, so a rider's stays as it was booked. Nobody makes or changes one for someone else, or on their own outing.
- Someone else's offer is only removed by an admin, or by a confirmation that replaces its owner or books them on an outing that clashes.
- An outing's day, cost and places don't change while it has an offer, and a canceled outing never changes.
- Its time only changes before it's due to leave, to one that's still to come, and never along with its group, share, requests to leave or payments.
- Only a guide or an admin posts an outing. Apart from requests to leave, only its own guide changes it, though an admin may cancel it.
- Only its guide changes what's held for someone, and never as part of a change to the outing. An amount is only ever set to a rider's share, or cleared.
- Only an admin sets someone else's name.

**Privacy of limits:**
- While an offer is open or on standby, all that others can learn of its limit is which of the outing's shares it covers. So they may narrow it down to between two neighboring shares. Once it's booked or has closed they learn no more, though a confirmed group still shows what its members could afford.
- That covers the replies and refusals of every call about outings, offers, leaving, payments and a person's own name, and what those calls save. It isn't proved that a call never copies its caller's own limit to where others can see it.
- All that a mail's text knows of the offers is whether its reader has one. A booking's mail also lists its reader's withdrawn offers, and that this list gives no limit away is only tested.
- The proofs leave out the admins' calls on the People screen, signing in, who is mailed, the log, and how long a reply takes. They also leave out any call that's added later, until it has a proof in src/privacy.stet.
- The compiler also checks that only three functions can open a saved limit: the one that gives people their own, the one that works out the group, and the store's rules. That alone wouldn't stop code from comparing a sealed limit with a guess.

The proofs trust Stet's store and its accounts, including who is calling. They also rely on three things that are only tested: working out days and times in East Africa, which role outranks which, and how an amount is written. They say nothing of a call that ends in a panic or a full disk, or of how rows that another release saved came to be.

## What's checked at run time
- A new release won't start if two saved offers on one outing share a place in line. The proofs of privacy, that nobody loses their place, and that there's never a tie, rest on that.
- An outing with standby has a fair group with nobody twice, and requests only from its riders. No change can break that, which is proved, but saved rows are tested at a release's start, and again before a proposal is confirmed. The proof that a share never rises rests on it.
- Every offer checks that it's being saved for the person who is signed in.
- The store tests each rule on changes again, before it saves one. The rules that a change makes no clash and no tie, and leaves payments alone if it changes their outing, are only proved.

## What's only tested
- That the whole server agrees with a plain model, through drawn offers, withdrawals, confirmations, requests to leave, proposals, ticks, refunds, moves, cancellations, lapses and restarts. A second model has several outings that clash, and move.
- Which outings a booking's mail and the same-day warning name, and that a refused move names nobody.
- That no route gives a limit away, including those that the proof leaves out. A test plays a scene with two different limits and compares all that everyone else is sent, with the outing open, on standby, confirmed, canceled and lapsed, and once the limit's owner is disabled. Another compares their mail, and looks for the limit in the log. Limits aren't encrypted on the server's disk.
- Who is shown email addresses, and that no other route gives away whose a request to leave is.
- That an outing stays among the own outings of someone who was replaced, and the guide's totals.
- That earlier releases' data opens. In the sample in src/before_standby/, a confirmed outing stays closed and each tick counts as the share. In src/before_old_times/, a waiting mail about a move still goes.
- The screens, including when the edit form offers the time, that the limit they suggest does what they say, that a waiting proposal is above the riders, that every link opens the screen that it names, and that a long name fits the header.
- That mail outlasts a relay's outages and refusals.
- That a guide's first try fails once the group or the proposal on their screen has changed, and that the next works.
- Signing in, and East Africa Time.
- Races, lost replies, crashes and restarts.

## Where things are
- src/grouping.stet finds the group, and is the place to start. src/limits.stet feeds it the saved offers.
- src/state.stet has what's saved, src/rules.stet how it may change, and src/access.stet who may do what.
- src/board.stet, offers.stet, guiding.stet, leaving.stet and payments.stet are what the page calls.
- src/proposals.stet works out how a confirmed group would change.
- src/clashes.stet finds the outings that clash with one, now or after a move.
- src/keeping_places.stet proves that an offer takes nobody's place.
- src/privacy.stet proves that those calls hide limits, by the steps in src/privacy_lemmas.stet.
- site/ is the page, which starts in site/src/app.stet. share/ has what both sides use.
- Run `stet accept` after changing a saved type.

The page uses Stet's look, icons, avatars, dialogs, menus, toasts and data table. It leaves out tabs, since its two lists are screens with addresses of their own. An outing's shares are tiles and its riders and refunds are lists, as none has columns to sort or filter.

## Putting it online
For a hosting service, run `stet release --verify --target x86_64-linux-gnu` and then `stet deploy docker`, which adds a Dockerfile and out/backup. Ship everything in out/, and give it these settings. `stet doc DEPLOY BACKUPS` has the rest.
- HOST=0.0.0.0 serves other machines, and PORT is 8080 by default. HOSTS lists the names that people call it by, separated by commas, such as notes.example.com or a router's nas.lan or nas.fritz.box. The server refuses any other, apart from an address or a local name such as localhost.
- STET_BEHIND_PROXY=https says that a proxy in front of it handles TLS. With no proxy, as on a local network, set it to `none`. Passwords and cookies then travel unencrypted.
- DATA is the folder that it saves in, which has to be on a disk that lasts. After the first start, set DATA_THERE=1, so that it won't start empty if that disk is missing. Back it up with `out/backup --from FOLDER --to NEW_FOLDER`, and never with cp.
- ADMIN_EMAIL and ADMIN_PASSWORD add an admin. Use an address that's yours, since its mail can reset the password. If no admin can sign in, a new address adds another.
- SMTP is the mail relay's HOST:PORT, and SMTP_LOGIN is user:password@HOST if it needs a login. MAIL_FROM is the sender's address, and SITE_URL is where a mail's links lead.
