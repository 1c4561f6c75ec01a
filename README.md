# A Pass and a Spare

An antenna book for satellite collision avoidance teams. Coordinators enter ground stations' antenna slots. An operator ticks the slots when a satellite is in view and gives a deadline, and the app proposes a main slot and a later backup at another station, sharing a backup where it can. When a station is marked as down, every open screen shows which backups come into use. Anyone can rehearse that first.

    ADMIN_EMAIL=you@example.com ADMIN_PASSWORD=choose-a-password stet run --watch

That needs Node 22.15 or later. Sign in at http://127.0.0.1:8081, load the sample network or enter your own, and invite your team under People. `stet run` prints the invitations instead of mailing them. Admins give roles, and can demote or disable each other.

The app sends no mail or alarm about an outage, and it doesn't predict passes or talk to a station. An operator marks each command as sent.

## What's proved
For every change that this server can make, starting from an empty book:
- No two commands have one main slot, nobody's backup is anybody's main slot, and commands that share a backup have their main slots at different stations. So losing one station never sends two to the same slot.
- Nobody reserves a slot that has begun, and a command that was sent never changes.
- Only a coordinator changes stations and slots. Only its operator or a coordinator changes a command.

For the function that says which slot a command should use now:
- It never gives two commands the same slot, however many stations are down, nor a slot that's over or ends after the deadline.
- If the only main slots that have failed are at one station, each of those commands gets its backup, unless that's lost, over or already used. Working out which slots an outage covers is only tested.

Only one function can open a saved maneuver note, and only for the operator that it's saved under or a coordinator.

## What's checked on every change
A backup is later than its main slot and at another station. Both slots are in the book, are ticked, end by the deadline, and are at working stations when they're reserved. A slot never changes, overlaps another on its antenna, or carries two commands.

## What's only tested
- That every safe pair is offered, with a shared backup first. Generated books are compared with a slow model.
- Who gets a backup after two failures.
- That no reply gives away a note or an email address.
- Old screens, races, lost replies and restarts.
- Everything that the page shows. Nothing about the page is proved.

To check it all, run `stet prove --thorough` and `stet test --thorough --scripts`. Run `stet accept` after changing a saved type.

## Reading the code
NOTES.md has the rules and the open questions.
- share/ has the rules as plain functions, which both sides use. Start with pair.stet, planner.stet and standing.stet.
- src/ is the server. state.stet and rules.stet say what's saved and how it may change, and access.stet says who may do what.
- site/ is the page, which starts in site/src/app.stet.

The page uses Stet's look, data_table, dialog, menus, toasts, tooltips and icons. It leaves out these parts:
- zoomable, which would scale the timeline's labels along with its hours.
- combobox's MultiSelect, since an operator has to see all the slots at once, and who holds each.
- relative_time, which goes by the device's clock and zone. The book goes by the server's clock, in UTC.

## Putting it online
Stet's pages are experimental, and `stet doc KNOWN.pages` lists their known bugs.

For a hosting service, run `stet release --verify --target x86_64-linux-gnu` and then `stet deploy docker`, which adds a Dockerfile and out/backup. Ship everything in out/, and give it these settings. `stet doc DEPLOY BACKUPS` has the rest.
- HOST=0.0.0.0 serves other machines, and PORT is 8080 by default. HOSTS lists the names that people call it by, separated by commas, such as notes.example.com or a router's nas.lan or nas.fritz.box. The server refuses any other, apart from an address or a local name such as localhost.
- STET_BEHIND_PROXY=https says that a proxy in front of it handles TLS. With no proxy, as on a local network, set it to `none`. Passwords and cookies then travel unencrypted.
- DATA is the folder that it saves in, which has to be on a disk that lasts. After the first start, set DATA_THERE=1, so that it won't start empty if that disk is missing. Back it up with `out/backup --from FOLDER --to NEW_FOLDER`, and never with cp.
- ADMIN_EMAIL and ADMIN_PASSWORD add an admin. Use an address that's yours, since its mail can reset the password. If no admin can sign in, a new address adds another.
- SMTP is the mail relay's HOST:PORT, and SMTP_LOGIN is user:password@HOST if it needs a login. MAIL_FROM is the sender's address, and SITE_URL is where a mail's links lead.
