# A Pass and a Spare

When a satellite has to dodge something, its operator must send it a command from a ground station before a deadline. If that station fails, the command needs a second chance. This app is a team's shared book of antenna time. It gives each command a contact and a backup, and shows everyone where to send when a station goes down.

## How the book works
A **coordinator** enters the ground stations and their **slots**, which are stretches of time on an antenna. An **operator** enters a command, gives its deadline, and ticks the slots in which the satellite is in view. The app then proposes a pair of those, both of which end by the deadline. Every time is in UTC.

- The **main slot** is the one in which the command should be sent. It belongs to that command alone.
- The **backup** is a later slot at another station. It comes into use if the main slot is lost to an outage, or goes by before the command is marked as sent. Commands may share a backup if their main slots are at different stations, since one outage can then send only one of them there.

Each command has a **standing**, which is shown as a badge.

| Standing | What it means |
|-|-|
| Covered | Send the command in its main slot. Its backup is there if that fails. |
| No backup | Send it in its main slot. Its backup is lost, or has gone to another command. |
| On backup | Its main slot is lost or has gone by, so send it in its backup. |
| Stranded | It can use neither of its slots, and needs new ones. |
| Needs slots | It has no slots reserved. |
| Deadline passed | Its deadline has come, and nobody has marked it as sent. |
| Sent | Someone has marked it as sent. |

## Try it
You need Stet, and Node 22.15 or later.

1. Start the app from this folder.

       ADMIN_EMAIL=you@example.com ADMIN_PASSWORD=choose-a-password stet run --watch

2. Open http://127.0.0.1:8081, and sign in with that address and password. You're an admin, so you can do all that a coordinator or an operator can.
3. Press "Load a sample network". The book now has five stations and five commands, which are all Covered. The first slot begins in about 20 minutes, so do the rest before then.
4. Press "New command". Enter SKUA as the satellite, and 12:00 on tomorrow's date in UTC as the deadline. Tick the first slot at Inuvik and the first at Awarua. The app proposes Inuvik as the main slot and Awarua as the backup, "Shared with #1 KESTREL-2, #2 AURORA-7".
5. Press "Reserve both slots". #6 SKUA is Covered, and its page says to send it from Inuvik.
6. Open "Stations", and press "Mark as down…" under Inuvik. The dialog lists what will change. Press "Mark as down".
7. Open "Book". #6 SKUA is On backup, and its page now says to send it from Awarua. #1 and #2 shared that backup, so they have No backup. #4 had its main slot at Inuvik too, so it's on its backup at Punta Arenas, which leaves #3 with No backup.

Mark Inuvik as working again, and all six are Covered.

## What else you can do
- Once a command has gone up, mark it as sent on its page.
- If no pair is on offer for a command, press "Make room" on its page. That looks for a plan which gives it one by moving up to three others. An operator whose slots are changed by someone else gets a notice in the book.
- Choose "Rehearse an outage…" in the book to see what a failure would do, without changing anything.
- If you hear of an outage late, say when it began as you mark the station as down.
- Use the book's Search to find a command by its number, satellite, operator or maneuver notes.
- Invite your team under People, since nobody can join without an invitation. `stet run` prints the invitations instead of mailing them. Admins give roles, and can demote or disable each other.

NOTES.md has the exact rules.

## Limits
**What the app doesn't do**
- It doesn't predict passes or talk to a station, so it only knows that a command was sent when someone marks it.
- It sends no mail or alarm about an outage or a notice.
- An outage, a recovery, and a coordinator's edit to a deadline or notes leave no notice.

**Commands and plans**
- Withdrawing a command leaves no record of it, even if it did go up. "Withdraw" asks only its usual question, and doesn't warn of a slot that has begun.
- A plan is refused for changed ticks after an edit to just a name or notes, if one of that command's ticked slots had been removed. Asking again works.
- Each person can have up to 500 commands that aren't marked as sent, and each command up to 100 ticks.
- "Make room" never gives up on a book of up to 200 unsent commands with up to 20 ticks each, and has to answer there within two seconds. In a larger book it may give up.

**Stations and slots**
- An outage that's marked by mistake during a slot can't be taken back.
- Names that differ by an accent or a full stop are two stations.
- A slot lasts up to a day. Up to 100 are added at once, and the first has to start in the coming year.
- "Add slots" goes back to today's date after each use.

**People**
- A disabled admin's invitations work until they're deleted under People.
- A disabled operator's command still shows as Covered, and can't be handed on.

**Screens**
- A screen that loses the server warns that it may be out of date. A first screen whose script never arrives can't, and a device that wakes from sleep may take five seconds to.
- After Back with no server, a command's page may show an older deadline, ticks and notes than the book last had.

**A wrong clock**
- The book believes the server's clock. If that's set back, a slot that had begun is on offer again, unless a command was sent in it.
- If a station is marked as working while the clock is fast, it's shown as down once the clock is put right. That lasts until the recorded time, or until a coordinator marks it as working again. Any slot that begins before then counts as lost, even though the station was working.
- If a station is marked as down while the clock is fast, its slots to come are lost at once. But one that's over before the recorded time then counts as missed, and its operator can mark a command as sent in it. To mend that, change the outage's time.

## What's proved and what's only tested
Stet has proved that these hold whatever calls the server gets, starting from an empty book:
- A command's two slots are ones that it ticks, and end by its deadline.
- Nobody's backup is anybody's main slot, and no two commands are ever told to use the same slot.
- A command that's shown as Covered still has a slot if any one station goes down at that moment.
- Only its operator or a coordinator changes a command.
- A plan that's accepted leaves its own commands Covered, and takes no contact from any other.

The proofs take the server's clock as right, and trust Stet's accounts and its store. It's only tested that the page saves what was entered and draws what it's sent, that only invited people get in, and that "Make room" finds the best plan in time. A few rules, such as that an antenna's slots never overlap, are checked on every change instead.

To check it all, run `stet prove --thorough` and `stet test --thorough --scripts`. That needs Python 3.9 or later. The rest of this section is the full account.

### Proved
For every change that this server can make, starting from an empty book:
- A backup is later than its main slot and at another station. Both slots are ticked, and end by the deadline.
- No two commands have one main slot, nobody's backup is anybody's main slot, and commands that share a backup have their main slots at different stations. So losing one station never sends two to the same slot.
- Nobody reserves a slot that has begun.
- A command is marked as sent only in a slot that it had reserved and that has begun. It then never changes, and no other is marked as sent in that slot or has it as a main slot.
- Only a coordinator marks a command as sent in a slot whose station has been down throughout, by the recorded times.
- Only a coordinator changes stations and slots. Only its operator or a coordinator changes a command.
- If anyone but its operator reserves, moves or releases a command's slots, it's left with a notice of who did that, when, and the slots that it had before the first such change. Nobody else can clear that notice, except by withdrawing the command or marking it as sent.

For the book that people are sent:
- It has only saved rows, including every station, every slot that isn't over, every unsent command, and any command that was sent in an unsent one's backup.
- A slot is lost if its station is down for any part of it, and not otherwise. An outage that's marked during a slot counts however short it is.
- While a station is shown as down, no command is told to use it, shown as covered by it or offered a slot there, even if the clock was wrong when it was marked. If it's shown as down until some time, that holds for the slots that begin before then.
- While a station is shown as up, none of its slots to come is lost. A coordinator whose screen is up to date can always mark one that's down as working, and it's then up.
- No two commands are told to use the same slot, however many stations are down, and whatever times their outages have. None is told to use a slot that's lost, is over, ends after its deadline or has carried another.
- A command has its main slot until that's lost or over.
- If just one station fails, a command that loses its main slot gets its backup, unless that's over or has carried another command. That holds even if others that share the backup have let their main slots go by unreported.
- After more failures, a backup goes to the command that's first by the order in NOTES.md. The call that marks a command as sent accepts no other in it.
- A command that's shown as "Covered" still has a slot if any one station goes down at that moment.
- A command's badge and its sentence "Send it from …" both follow the slot that these rules give it. With no slot, they don't tell anyone to send.

For the calls that mark an outage and change its time:
- A time that's accepted is saved as the outage's start. It's within the limits on an outage's time in NOTES.md, and every backup that has begun stays with the command that had it. That's checked on every call, and the check is proved to refuse just the times that it should.
- A change is accepted only from a screen that shows the same outage and time.
- With no time, a station that's up is always marked as down. Neither that nor marking it as working changes which past slots were lost.
- They change no command, and no other station.

For reserving:
- The pairs on offer are exactly those that the rules allow, in the order that NOTES.md gives. The server's one function for reserving by hand accepts just the pairs that those rules allow, and saves the pair that was asked for.
- It never reserves a lost slot, nor a backup that another command needs.

For a move by hand, a release and a plan:
- Each is accepted only if the call names every slot in which an operator could still mark the command as sent. That leaves out a slot whose station has been down throughout, where only a coordinator could.

The server can't see a screen, so it's only tested that the page asks about the slots that it names, and about no others.

For applying a plan, whatever the browser sends:
- If it's accepted, each of its commands had the ticks, deadline and slots that the plan showed, and now has the plan's new slots. No other command's slots have changed, and nor has any satellite, deadline or tick.
- An operator's plan has only their own commands.
- The command that needed the room wasn't Covered.
- Each command that's moved to make the room was Covered or had No backup, and its old and new main slots are more than 15 minutes away.
- Every new pair is one that the rules for reserving allow, in the book after all the moves.
- Every command in the plan is then Covered, and every other still has any contact that it had.
- Each notice that it leaves names the command that needed the room.

"Got it" is accepted just from an unsent command's operator, and just for its notice's latest change. It clears that notice, and changes no other command. That it leaves this command's slots alone is only tested.

The search for a plan never gives up on a book of up to 200 unsent commands with up to 20 ticks each. What it finds and how long it takes are only tested, and so is that a valid plan is accepted.

For maneuver notes:
- A note is always saved under its command's operator, and is opened only for them or a coordinator.
- Only three calls can open a saved note: showing a command, editing it, and Search. They give another operator the same reply or refusal whatever the note says. That saving a note puts no copy of it where others can see is only tested.
- The function that cuts a line for Search gives at most 100 characters. What a search finds, and which line it shows, are only tested.

### Where the proofs stop
- They start from a command's saved deadline and ticks. That those are what the operator entered is only tested.
- They end at the book, the badge and the sentence. Nothing is proved about how the page draws those, how a slot's place and time are put in words, or whether a screen is up to date.
- They take the server's clock as right.
- That a slot which has carried a command isn't used again also rests on a slot never changing, which is checked and not proved.
- They trust Stet's accounts and its store, which has to save nothing of a refused call. They say nothing of how long a reply takes.
- A call that's proved to be accepted could still panic, or be stopped by one of the checks below.
- Rows from a backup or another release aren't proved. A start checks that their reservations fit together and are in the book, and that notes and stations are filed correctly.

### Checked on every change
- Both slots are in the book, and stay there. When they're reserved, their stations are working and the backup isn't in use.
- No change to a station, by any route, passes a backup that has begun to another command.
- A slot never changes, or overlaps another on its antenna. The search for an overlap is proved.
- A station isn't given a name that reads the same as another's. Matching names, for stations and antennas alike, is only tested.
- A command is never saved with new ticks that name a slot twice.
- Nobody enters a command while they have 500 that are unsent.
- Only its operator or a coordinator changes a note, and only a coordinator sets someone else's name.

### Only tested
- Whole mornings, in which time passes, stations fail and recover, outages are reported late or given other times, and commands are entered, moved, edited, released, withdrawn and sent. src/runs.tests generates them, and compares every step with a slow model. Only tests show that:
  - a valid move, edit, release, withdrawal, send or time for an outage is accepted;
  - no other command's move takes a backup that's under way;
  - a notice goes when its operator changes the slots or the command is sent.
- The search for a plan. On crowded mornings, src/runs.tests compares it with a model that tries every way to move up to three commands. So only tests show when "Make room" is offered, that its plan is the best, that there's none when it says so, and that a plan which is still valid is accepted.
- How long that search takes. test/busy_books.py gives the built server ten books of up to 200 commands with up to 20 ticks each, which were made to be hard, and the slowest takes about 0.2 seconds. It gives up on a far larger one. There the search counts its steps, so giving up doesn't depend on the machine, and took up to about three seconds on ours.
- Search: that it still finds a command by its number, satellite or operator, finds the notes that the person may read, and follows an edit. It runs in the page, and its one call is a query, which can't save anything. test/long_notes.py fetches 500 of the longest notes from the built server.
- That only invited people get in, who may invite or give roles, and that no reply gives away an email address.
- Old screens, lost replies, restarts, a clock that's put right, and races. Each race is tried in only 4 to 13 orders, unless you add `--for`.
- The warning on a screen that has lost the server. src/offline.tests loses it in four ways, but can't put a device to sleep.
- That a half-filled command comes back whole, and that the next person at the browser doesn't see it.
- Everything that the page shows, including what it says will change, and the warning that a station was down.

## Reading the code
NOTES.md has the rules and any open question, and AGENTS.md has what to keep in mind as you change the code.
- share/ has the rules as plain functions, which both sides use. Start with pair.stet, planner.stet and standing.stet.
- src/ is the server. state.stet says what's saved, and rule_list.stet how it may change. shown_book.stet builds the book that people are sent, and access.stet says who may do what. room_search.stet finds a plan, and room.stet applies it. promises.stet, room_promises.stet and privacy.stet are only for the proofs.
- site/ is the page, which starts in site/src/app.stet.

The page uses Stet's look, data_table, dialog, menus, toasts, tooltips, drafts and icons. It leaves out these parts:
- zoomable, which would scale the timeline's labels along with its hours.
- combobox's MultiSelect, since an operator has to see all the slots at once, and who holds each.
- relative_time, which goes by the device's clock and zone. The book goes by the server's clock, in UTC.

## Putting it online
Stet's pages are experimental, and `stet doc KNOWN.pages` lists their known bugs.

A release from before notices won't start on data in which a command has one. `stet doc STORE-MIGRATIONS.back` says how to go back then.

For a hosting service, run `stet release --verify --target x86_64-linux-gnu` and then `stet deploy docker`, which adds a Dockerfile and out/backup. Ship everything in out/, and give it these settings. `stet doc DEPLOY BACKUPS` has the rest.
- HOST=0.0.0.0 serves other machines, and PORT is 8080 by default. HOSTS lists the names that people call it by, separated by commas, such as notes.example.com or a router's nas.lan or nas.fritz.box. The server refuses any other, apart from an address or a local name such as localhost.
- STET_BEHIND_PROXY=https says that a proxy in front of it handles TLS. With no proxy, as on a local network, set it to `none`. Passwords and cookies then travel unencrypted.
- DATA is the folder that it saves in, which has to be on a disk that lasts. After the first start, set DATA_THERE=1, so that it won't start empty if that disk is missing. Back it up with `out/backup --from FOLDER --to NEW_FOLDER`, and never with cp.
- ADMIN_EMAIL and ADMIN_PASSWORD add an admin. Use an address that's yours, since its mail can reset the password. If no admin can sign in, a new address adds another.
- SMTP is the mail relay's HOST:PORT, and SMTP_LOGIN is user:password@HOST if it needs a login. MAIL_FROM is the sender's address, and SITE_URL is where a mail's links lead.
