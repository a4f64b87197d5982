# If Enough of Us Go

This is an outing board for safari photographers who want to share the cost of a vehicle. A guide posts a day's outing, with its cost and its window places, and each photographer privately enters the most that they would pay, which is their limit. The app finds the largest group who can all afford an equal share, and shows each person whether they'd go and at what price, until the guide confirms.

## Try it
The app is written in Stet. Start the server from this folder:

    ADMIN_EMAIL=you@example.com ADMIN_PASSWORD=a-long-password stet run

It saves its data in data/, and prints each mail in the terminal instead of sending it.

1. Open http://127.0.0.1:8080, and sign in with that address and password. You're an admin, so you can act as the guide.
2. Press **Post an outing**. Call it Lions, meeting at Talek Gate and leaving at 06:00 on a day next week, with a whole cost of 24000 and 4 window places. Press **Post it**.
3. Open the same address in a private window, and press **Create an account**. Enter ann@example.com, the name Ann and the password a-long-password, and press **Join**. Copy the code that the terminal prints under "Your code to join", and press **Join** again.
4. Open Lions, enter Ann's limit from the table below, and press **Make my offer**. Sign out from the menu at the top right, and do the same for Bo, Cy and Di.

   | Who | Their limit | What they're told as they offer |
   |-|-|-|
   | Ann | 12000 | Nobody would go yet |
   | Bo | 12000 | You'd go, for KSh 12,000 |
   | Cy | 8000 | You'd go, for KSh 8,000 |
   | Di | 5000 | You wouldn't go at this price |

5. Reload your first window, since a confirmation fails if the group has changed since its screen was loaded. Press **Confirm the outing**, and then **Confirm**.

Your screen now says "3 booked, at KSh 8,000 each", and lists Ann, Bo and Cy. Four would have paid 6,000 each, which is over Di's limit. The terminal shows a mail to each of the three, and one that tells Di that she's on standby.

## What else it does
- **The group can change until it leaves.** Those in a confirmed group are its riders, and anyone else who offers is on standby. A rider can ask to leave. The app proposes who would join and who would leave, and the guide confirms that proposal.
- **The guide ticks off the shares as they're paid.** If the share falls, a rider is replaced or the outing is canceled, the app shows the refunds. No money passes through it.
- **A guide can move an outing** to another time that day, change its meeting point, or cancel it.
- **Nobody is booked on two outings that clash.** Outings have no end time, so two clash if they leave less than 3 hours apart, even across midnight.
- **Anyone can join as a photographer.** An admin makes people guides on the People screen.

SPEC.md is the owner's brief, and NOTES.md has the exact rules.

## What's proved, and what's only tested
Run `stet prove --thorough` and `stet test --thorough --scripts` to check all of this. The tests need Node 22.15 or later, and Chromium.

### Proved
- **The group.** It's the largest that fits and can afford the share, which is the cost divided among them and rounded up. Nobody is in it twice or above their limit, and earlier offers come first. A proposal picks its newcomers in the same way. Nobody who would go loses their place to a new offer or a raised limit.
- **What's accepted.** A call to post, edit, move, cancel, offer, withdraw, ask to leave, confirm or record money succeeds just when it's allowed and up to date, and saves what it was asked to. No tick, untick or paying back lowers a refund that it doesn't name.
- **Every change that the server can make** keeps the rules in src/rules.stet. So no rider's share rises, nobody leaves a group without asking, and nobody gains a clash with a booking. Nobody offers for someone else, only an outing's guide records its money, and a canceled outing never changes.
- **What each person is sent.** Each outing has its group's true size and share, the person's own limit and refund, and whether they'd go. Only its guide and its riders are sent who goes. Only its guide is sent the proposal, and other people's payments, refunds and requests to leave. A photographer's headline and badge say "You'd go" or "You're booked" just when the server does.
- **Limits are private.** All that others can learn of a limit is which of the outing's shares it covers, so they may narrow it down to between two neighboring shares. All that a mail's text takes from the saved offers is whether its reader has one.
- **Mail about an outing** gives its day and time as they are when it's written, and "You're booked" is only written to someone who is, with the saved share. None goes that's written over three days after its outing, and until then one is only skipped if its news is no longer true. A new meeting point asks for a mail to just the riders, a move to just those who are booked or still offering, and no other edit asks for any.

### The limits of the proofs
- The proofs about calls begin when the server gets one, and say nothing of a call that ends in a panic or a full disk.
- They trust Stet's store and its accounts, including who is calling. They also rely on days and times in East Africa, the order of the roles and how an amount is written, which are only tested.
- They don't cover how rows that another release saved came to be. So someone can still be booked twice through a clash that an earlier release saved, or if the server's clock is put back and reopens an outing.
- Several of them assume that no two saved offers share a place in line, and that an outing with standby has a fair group. No change can break those, and a release checks the saved rows as it starts. That an offer is saved for the person who is signed in is checked on every call.
- The proofs of privacy leave out the People screen's calls, signing in, who is mailed, the log, how long a reply takes, and any new call until it has a proof in src/privacy.stet. It isn't proved that a call never copies its caller's own limit to where others can see it. Limits aren't encrypted on the disk, and a refused move does tell its guide that someone has other plans near that time.

### Only tested
- The page is only tested, apart from those headlines and badges. That includes its sending what was typed and shown, its asking before a refund is cleared, and its stopping a guide's first try after the group has changed.
- So are these parts of a reply: which outings are in a list, the same-day warning, who is shown as paid or as asking to leave, that no refund is left out, and that someone on standby only waits when every place would be taken.
- So is the rest of the mail: its other words, any refund or old time in it, that its list of withdrawn offers is right and gives no limit away, who is mailed about anything but an edit, and queuing, addressing and retrying it. It isn't proved that a mail reaches the right person, or that a rider's last one has the true time and meeting point.
- Tests compare the whole server with two plain models, and look for a limit, an email address or a request to leave in what other people are sent. They also cover signing in, earlier releases' data, races, lost replies, crashes and restarts.

## Where things are
- src/grouping.stet finds the group, and is the place to start. src/limits.stet feeds it the saved offers.
- src/state.stet has what's saved, src/rules.stet how it may change, and src/access.stet who may do what. Run `stet accept` after changing a saved type.
- src/board.stet, offers.stet, guiding.stet, leaving.stet and payments.stet are what the page calls.
- src/proposals.stet works out how a confirmed group would change, and src/clashes.stet finds the outings that clash.
- src/news.stet queues and sends the mail about outings, and src/letters.stet has its words.
- src/keeping_places.stet proves that an offer takes nobody's place. src/privacy.stet proves that the calls hide limits, by the steps in src/privacy_lemmas.stet.
- site/ is the page, which starts in site/src/app.stet. share/ has what both sides use.
- The tests are in src/, in files that are named for a module, a screen or a subject. They share src/helpers.tests. src/old_data.tests opens earlier releases' data, and src/readme.tests plays the example above.

The page uses Stet's look, icons, avatars, dialogs, menus, toasts and data table. It leaves out tabs, since its two lists are screens with addresses of their own. An outing's shares are tiles and its riders and refunds are lists, as none has columns to sort or filter.

## Putting it online
For a hosting service, run `stet release --verify --target x86_64-linux-gnu` and then `stet deploy docker`, which adds a Dockerfile and out/backup. Ship everything in out/, and give it these settings. `stet doc DEPLOY BACKUPS` has the rest. The server also starts with no settings, but nobody can post until it has an admin, or join until it can send mail.
- HOST=0.0.0.0 serves other machines, and PORT is 8080 by default. HOSTS lists the names that people call it by, separated by commas, such as notes.example.com or a router's nas.lan or nas.fritz.box. The server refuses any other, apart from an address or a local name such as localhost.
- STET_BEHIND_PROXY=https says that a proxy in front of it handles TLS. With no proxy, as on a local network, set it to `none`. Passwords and cookies then travel unencrypted.
- DATA is the folder that it saves in, which has to be on a disk that lasts. After the first start, set DATA_THERE=1, so that it won't start empty if that disk is missing. Back it up with `out/backup --from FOLDER --to NEW_FOLDER`, and never with cp.
- ADMIN_EMAIL and ADMIN_PASSWORD add an admin. Use an address that's yours, since its mail can reset the password. If no admin can sign in, a new address adds another.
- SMTP is the mail relay's HOST:PORT, and SMTP_LOGIN is user:password@HOST if it needs a login. MAIL_FROM is the sender's address, and SITE_URL is where a mail's links lead.
