# If Enough of Us Go

An outing board for safari photographers. A guide posts a day's outing, with its cost and its window places, and photographers privately enter the most that they would pay. The app finds the largest group who can all afford an equal share, and shows each person whether they'd go and at what price, until the guide confirms. Everyone who offered is then emailed, and the guide ticks off the shares as they're paid.

    ADMIN_EMAIL=you@example.com ADMIN_PASSWORD=a-long-password stet run

Open the address that it prints, and sign in. An admin can post outings, and makes others guides on the People screen. Anyone can join as a photographer, with a code that's mailed to them, which `stet run` prints instead. Admins can demote or disable each other. The built server also starts with no settings, but nobody can post until it has an admin, or join until it can send mail.

It's written in Stet, and its tests need Node 22.15 or later. `stet prove --thorough` and `stet test --thorough --scripts` check all that follows. NOTES.md has the rules, and the questions that SPEC.md leaves open.

## What's proved
For any offers that are saved:
- Nobody is in the group at a share above their own limit.
- The share is the cost divided among the group, rounded up to a whole shilling.
- The group fits the vehicle, and no larger one could cover the cost.
- Someone who can afford the share is only left behind if the vehicle is full, and nobody in it is later in line. That a new offer joins the end of the line is only tested.
- A confirmation only succeeds if the group and the share that it names are the best ones at that moment, and it saves just those. That the page names what it showed, and that an up-to-date confirmation succeeds, are only tested.

For every change that the server can make:
- A group is only confirmed if it fits, and if each of its riders offered at least its share. After that, neither the group nor its price changes.
- Offers only change while their outing is open, and keep their place in line. Nobody makes or changes one for someone else, or on their own outing, though an admin may remove one.
- An outing's day, time, cost and places don't change while it has an offer, and a canceled outing never changes.
- Only a guide or an admin posts an outing. Only its own guide changes it or marks its riders as paid, though an admin may cancel it.

The compiler also checks that only three functions can read a saved limit: the one that gives people their own, the one that works out the group, and the store's rules. The proofs take the word of Stet's store, and of its accounts.

## What's only tested
- That no reply gives a limit away, beyond which of the outing's shares it covers. A test plays a scene with two different limits, and compares all that everyone else is sent. Limits aren't encrypted on the server's disk.
- Who is shown names, payments and email addresses.
- Everything on the screens, including what each person is told about their own place.
- The emails, signing in, and East Africa Time.
- Races, lost replies, crashes and restarts.

## Where things are
- src/grouping.stet finds the group, and is the place to start. src/limits.stet feeds it the saved offers.
- src/state.stet has what's saved, src/rules.stet how it may change, and src/access.stet who may do what.
- src/board.stet, offers.stet, guiding.stet and payments.stet are what the page calls.
- site/ is the page, which starts in site/src/app.stet. share/ has what both sides use.
- Run `stet accept` after changing a saved type.

The page uses Stet's look, icons, avatars, dialogs, menus, toasts and data table. It leaves out tabs, since its two lists are screens with addresses of their own. An outing's shares are tiles and its riders are a list, as neither has columns to sort or filter.

## Putting it online
For a hosting service, run `stet release --verify --target x86_64-linux-gnu` and then `stet deploy docker`, which adds a Dockerfile and out/backup. Ship everything in out/, and give it these settings. `stet doc DEPLOY BACKUPS` has the rest.
- HOST=0.0.0.0 serves other machines, and PORT is 8080 by default. HOSTS lists the names that people call it by, separated by commas, such as notes.example.com or a router's nas.lan or nas.fritz.box. The server refuses any other, apart from an address or a local name such as localhost.
- STET_BEHIND_PROXY=https says that a proxy in front of it handles TLS. With no proxy, as on a local network, set it to `none`. Passwords and cookies then travel unencrypted.
- DATA is the folder that it saves in, which has to be on a disk that lasts. After the first start, set DATA_THERE=1, so that it won't start empty if that disk is missing. Back it up with `out/backup --from FOLDER --to NEW_FOLDER`, and never with cp.
- ADMIN_EMAIL and ADMIN_PASSWORD add an admin. Use an address that's yours, since its mail can reset the password. If no admin can sign in, a new address adds another.
- SMTP is the mail relay's HOST:PORT, and SMTP_LOGIN is user:password@HOST if it needs a login. MAIL_FROM is the sender's address, and SITE_URL is where a mail's links lead.
