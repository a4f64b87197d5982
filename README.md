# If Enough of Us Go

An outing board for safari photographers. A guide posts a day's outing, with its cost and its window places, and photographers privately enter the most that they would pay. The app finds the largest group who can all afford an equal share, and shows each person whether they'd go and at what price, until the guide confirms. Everyone who offered is then emailed, as the riders are again if the meeting point changes, and the guide ticks off the shares as they're paid.

Outings have no end time, so two outings clash if they leave less than 3 hours apart, even across midnight. Being booked withdraws a person's offers on open outings that clash, and they can't make new ones unless that booking is canceled.

    ADMIN_EMAIL=you@example.com ADMIN_PASSWORD=a-long-password stet run

Open the address that it prints, and sign in. An admin can post outings, and makes others guides on the People screen. Anyone can join as a photographer, with a code that's mailed to them, which `stet run` prints instead. Admins can demote or disable each other. The built server also starts with no settings, but nobody can post until it has an admin, or join until it can send mail.

It's written in Stet, and its tests need Node 22.15 or later, and Chromium. `stet prove --thorough` and `stet test --thorough --scripts` check all that follows. NOTES.md has the rules, and the questions that SPEC.md leaves open.

## What's proved
**The group,** for any offers that are saved:
- Nobody is in it twice, or at a share above their own limit.
- The share is the cost divided among the group, rounded up to a whole shilling.
- The group fits the vehicle, and no larger one could cover the cost.
- Someone who can afford the share is only left behind if the vehicle is full, and nobody in it is later in line.

**What each person is told:**
- Each outing that they're sent has its group's real size and share, their own limit, and whether they go, are waiting or are priced out. Which outings are in a list, and in what order, is only tested.
- A photographer's headline and badge say "You'd go" or "You're booked" just when the server said so, and the headline has the share that it sent. The headline also tells waiting from being priced out. The rest of the wording, the guide's card, and drawing them, are only tested.
- A mail's subject says "You're booked", with the saved share, just for a rider of an outing that's still on. Its text, and who is mailed about a confirmation or a cancellation, are only tested.
- An edit asks for mail to be sent just when it changes a confirmed outing's meeting point, and then to just its riders. That mail has the meeting point as it is when the mail is written. Queuing it, and that a rider's last mail has the right one, are only tested.
- A mail about an outing only counts as sent once the relay has taken it, and the only ones that are skipped are for a booking or a new meeting point whose outing has since been canceled. How long a failed one is tried for is only tested.
- An outing's screen is only sent the group for its guide and those who are booked, and others' payments only for its guide. It's sent a clashing booking just when one keeps its reader from offering, and only their own.

**What's accepted:**
- A confirmation succeeds just when an open outing's guide names the group and the share that are the best at that moment, and it saves just those. It withdraws all of its riders' offers on open outings that clash, and changes no other offer. That the page names what it showed is only tested.
- An offer succeeds just when the outing is open and is someone else's, the person has no booking that clashes with it, and the screen had its current terms and the person's current limit. The limit is saved as typed, and no other offer changes.
- Nobody who would go loses their place to a new offer or a raised limit.
- Posting, editing, canceling, withdrawing and ticking off a share succeed just when they're allowed and up to date, and save what was asked. So every field of an edit is saved as it was sent. That the form sends what was typed is only tested.
- Disabling someone withdraws all of their open offers, and changes no other.

**Every change that the server can make,** by any route or job:
- A group is only confirmed while its outing is open, and only if it meets all four rules above. After that, neither the group nor its price changes.
- A new offer joins the end of the line, and so does one that's raised from below the lowest share to that share or more. Any other change keeps its place, and none makes two offers share one.
- No change leaves someone booked on one outing while they're booked, or have an open offer, on another that clashes, unless they already had that clash. So a confirmation can only book someone twice from a clash that an earlier release saved, or if the server's clock is put back and reopens a lapsed outing.
- Offers only change while their outing is open. Nobody makes or changes one for someone else, or on their own outing, though an admin may remove one, and so may a confirmation that books its owner on an outing that clashes.
- An outing's day, time, cost and places don't change while it has an offer, and a canceled outing never changes.
- Only a guide or an admin posts an outing. Only its own guide changes it or marks its riders as paid, though an admin may cancel it.
- Only an admin sets someone else's name.

**Privacy of limits:**
- While an outing is open, what someone is sent depends only on which of its shares the others' limits cover. So a limit may be narrowed down to between two neighboring shares. Once it's confirmed, canceled or lapsed, it doesn't depend on their limits at all, though a confirmed group still shows what its members could afford.
- That covers the replies and refusals of every call about outings, offers, payments and a person's own name, and what those calls save to the tables says no more about others' limits either. It isn't proved that a call never copies the caller's own limit to where others can see it. Writing a mail reads no offer. A booking's mail is given the outings on which its reader's own offers were withdrawn, and that this list depends on no limit is only tested.
- It doesn't cover the admins' calls on the People screen, signing in, who is mailed, the log, or how long a reply takes. Nor does it cover a call that's added later, until that has a proof in src/privacy.stet.
- The compiler also checks that only three functions can open a saved limit: the one that gives people their own, the one that works out the group, and the store's rules. That alone wouldn't stop code from comparing a sealed limit with a guess.

The proofs take the word of Stet's store and of its accounts, including who is calling. They also rely on three things that are only tested: working out when an outing leaves, which role outranks which, and how an amount is written. That the caller is the one whom a change is made for is checked on every offer. They're about calls that return, and not a panic or a full disk. The rules on changes say nothing of rows that another release saved.

## What's checked at run time
- A new release won't start if two saved offers on one outing share a place in line. The proofs of privacy, that nobody loses their place, and that there's never a tie, rest on that.
- The store tests each rule on changes again, before it saves one. The rules that a change makes no clash and no tie are only proved.

## What's only tested
- That the whole server agrees with a plain model, through drawn offers, withdrawals, confirmations, cancellations, lapses and restarts. A second model has several outings that clash.
- Which outings a booking's mail and the same-day warning name.
- That no route gives a limit away, including those that the proof leaves out. A test plays a scene with two different limits and compares all that everyone else is sent, with the outing open, confirmed, canceled and lapsed, and once the limit's owner is disabled. Another compares their mail, and looks for the limit in the log. Limits aren't encrypted on the server's disk.
- Who is shown email addresses.
- The screens, including that the limit they suggest does what they say, and that a long name fits the header.
- That mail outlasts a relay's outages and refusals.
- Signing in, and East Africa Time.
- Races, lost replies, crashes and restarts.

## Where things are
- src/grouping.stet finds the group, and is the place to start. src/limits.stet feeds it the saved offers.
- src/state.stet has what's saved, src/rules.stet how it may change, and src/access.stet who may do what.
- src/board.stet, offers.stet, guiding.stet and payments.stet are what the page calls.
- src/clashes.stet finds the outings that clash with one.
- src/keeping_places.stet proves that an offer takes nobody's place.
- src/privacy.stet proves that those calls hide limits, by the steps in src/privacy_lemmas.stet.
- site/ is the page, which starts in site/src/app.stet. share/ has what both sides use.
- Run `stet accept` after changing a saved type.

The page uses Stet's look, icons, avatars, dialogs, menus, toasts and data table. It leaves out tabs, since its two lists are screens with addresses of their own. An outing's shares are tiles and its riders are a list, as neither has columns to sort or filter.

## Putting it online
For a hosting service, run `stet release --verify --target x86_64-linux-gnu` and then `stet deploy docker`, which adds a Dockerfile and out/backup. Ship everything in out/, and give it these settings. `stet doc DEPLOY BACKUPS` has the rest.
- HOST=0.0.0.0 serves other machines, and PORT is 8080 by default. HOSTS lists the names that people call it by, separated by commas, such as notes.example.com or a router's nas.lan or nas.fritz.box. The server refuses any other, apart from an address or a local name such as localhost.
- STET_BEHIND_PROXY=https says that a proxy in front of it handles TLS. With no proxy, as on a local network, set it to `none`. Passwords and cookies then travel unencrypted.
- DATA is the folder that it saves in, which has to be on a disk that lasts. After the first start, set DATA_THERE=1, so that it won't start empty if that disk is missing. Back it up with `out/backup --from FOLDER --to NEW_FOLDER`, and never with cp.
- ADMIN_EMAIL and ADMIN_PASSWORD add an admin. Use an address that's yours, since its mail can reset the password. If no admin can sign in, a new address adds another.
- SMTP is the mail relay's HOST:PORT, and SMTP_LOGIN is user:password@HOST if it needs a login. MAIL_FROM is the sender's address, and SITE_URL is where a mail's links lead.
