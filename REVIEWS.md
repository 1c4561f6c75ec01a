# Reviews
Bugs 1, 2, 4 and 5 below have been mended. So have the move while a command is being sent, and the offline screen. Bug 3 is still open.

## 2027-01-09, at 5b667da
Three bugs were found. None double-books a slot, gives away a note or loses anything that was saved.

### What was tried
- Scenes with the real page: odd deadlines and station names, 101 ticks, some thirty odd searches, two people editing one command, a question left open through someone else's change, lost replies, going offline, a restart, a wrong clock, strangers, repeated invitations, and demoting someone while they search.
- The built server in Chromium, with 10,000 slots and 500 commands of 100 ticks each. Screens opened within about a second, and a keystroke usually took well under one.
- "Make room" on the built server, with books that test/busy_books.py doesn't have.

### Bugs
**1. "Make room" gives up on a book that's well within the promised size.**
- Input: 60 commands have their main slots at one station, and their backups one after another at ten others. Each ticks its own two slots and up to 18 backups before its own. #61 ticks the last 20 backups, and asks for room. With the `Book` of test/busy_books.py:

      backups = [book.slot(1 + n % 10, 120 + 10 * n) for n in range(60)]
      for n, backup in enumerate(backups):
          main = book.slot(0, 60)
          book.command([main] + backups[max(0, n - 18):n + 1], main, backup)
      book.command(backups[-20:])
      print(book.find_plan())

- Right answer: a plan, or that there's none. NOTES.md promises an answer within two seconds for 200 commands of 20 ticks each, and lets only a harder search give up.
- What it did: `gave_up`, after 0.25 s, and the page said "The search gave up". It did the same with the book filled out to exactly 200 commands of 20 ticks.
- That can hide a real plan. Add the lines below before the last command, which is then #63. The search still gives up, though `room/apply` accepted a plan written by hand: #63 to `backups[58]` / `backups[59]`, #59 to `b1` / `backups[57]`, #61 to `m1` / `b2`, and #62 to `f1` / `f2`.

      m1, m2, b1, b2 = book.slot(0, 60), book.slot(0, 60), book.slot(1, 100), book.slot(2, 90)
      f1, f2 = book.slot(3, 70), book.slot(4, 80)
      book.commands[58][0][1] = b1
      book.command([m1, b1, b2], m1, b1)
      book.command([m2, b2, f1, f2], m2, b2)

**2. A half-filled new command is lost if one of its ticks is over 12 hours away.**
- Input: at 09:00 on Monday, open "New command". Enter PETREL, a deadline of Tuesday 18:00 and the notes "CDM-4471", and tick Kiruna on Monday at 10:00 and Troll on Tuesday at 11:00. Reload, or press "Stations" and then Back.
- Right answer: the form comes back whole. It does if the second tick is Troll on Monday at 10:30, and src/ticks.tests expects that "ticks come back after a reload, or a look at another screen".
- What it did: the satellite, time and notes were blank, the date was Monday again, and only Monday's tick was left. A message quoted the typed text, but said nothing of the lost tick. The built server in Chromium lost the form too.

**3. A plan is refused after an edit to just the notes or the satellite's name.**
- Input: Ann's #1 holds Kiruna 10:00 / Svalbard 12:00, and also ticks Troll 10:30 and Troll 14:00. Bo's #2 ticks only the two slots that #1 holds. Cora removes Troll 14:00, and then opens the plan for #2. Ann changes only #1's satellite name. Cora applies the plan.
- Right answer: it's accepted. Nobody changed a tick since it was made, and NOTES.md says that nothing else matters, "such as a satellite's name".
- What it did: "Nothing was moved. #1 TERN-2 has had its ticks changed since this plan was made." An edit to the notes does the same. A new plan is then accepted.

### For the owner to decide
These follow README.md and NOTES.md, but could hurt someone. In each, Ann's #1 holds Kiruna 10:00 and Bo's #2 holds Troll 10:30, and they share Svalbard 12:00.
- **A command's contact can change with no notice.** If Kiruna is down, and is marked as working at 09:59, #1 goes from "send at 12:00" to "send at 10:00". If #1 has missed its main slot, and Troll fails at 10:15, #1 goes from On backup to Stranded. Ann learns of either only by looking.
- **A mistaken outage can't be taken back.** Marking Kiruna as down at 10:02, and as working three seconds later, leaves #1's main slot lost and #2 with no backup.
- **A late report can leave the backup with the wrong command.** At 12:02, with neither marked as sent, "Troll, down since 10:20" is refused. #1 keeps the backup, though it may only be unreported, and #2 is Stranded.
- **A screen that's offline goes on saying where to send.** It warns that it's out of date, but once that was dismissed, it still said "Send it from Kiruna" half an hour into Kiruna's outage, with no warning.
- **A wrong clock is believed.** After a clock three hours fast marked Kiruna as down, Ann could mark #1 as sent there. With a clock that's set back, a slot that was over could be reserved.
- **A coordinator can change a command's deadline or notes, and its operator gets no notice.**
- **One station can be entered twice** as "Tromsø" and "Tromso", or "Kiruna" and "Kiruna.", so that it counts as two.

## 2027-01-09, at 193eb52
This review looked where the one above didn't. It found two small bugs, both in the command's form. Neither gives a wrong slot or loses anything that was saved. The code hasn't changed since the review above, so its three bugs are still open.

### What was tried
- The built server in Chromium: double clicks, a phone's width, other time zones, a slow network, odd addresses, odd times for an outage, selecting slots across pages, two people in one browser, and Back after signing out.
- Leaving and reloading a form as slots begin, are added or are reserved, and editing a command that's then withdrawn.
- Eight callers at once for nearly seven minutes, with some 62,000 calls that reserved, made room, withdrew and changed outages, though only three sends were accepted. None got a 500, no two reservations clashed, and the book was the same after a kill.
- Invitations to someone who is disabled or outranks the inviter, and two admins demoting each other at once.
- An upgrade from 041ea5b with a page left open, a second server on the same data, and data behind a link. A journal that was cut short started with what was left, and the log said so.
- 50,000 slots on 500 antennas, where the first screen opened in 4.5 s. With 300,000, the server still sent the book in 0.3 s.

### Bugs
**4. A half-filled new command is lost once the operator has picked another pair.** This looks like bug 2, but every tick is within 12 hours.
- Input: at 09:00, open "New command". Enter PETREL, a deadline of 18:00 and the notes "CDM-4471", and tick Kiruna 10:00, Svalbard 12:00 and Svalbard 13:00. Under "Choose from 2 possible pairs", pick Svalbard 13:00 as the backup. Reload, or press "Stations" and then Back.
- Right answer: the form comes back, as it does if the proposed pair is left alone. NOTES.md lets the operator pick any safe pair.
- What it did: the satellite, time and notes were blank, and no pair was shown. The ticks stayed, and a message quoted the typed text.
- The same happens with no pair picked, if one of the ticked slots begins while the form is open or the operator is at another screen.

**5. Unticking a reserved slot that has begun leaves a form that can't be saved.**
- Input: Ann's #1 holds Kiruna 10:00 / Svalbard 12:00. At 10:15 it's On backup, and she follows "Tick other slots". She unticks Kiruna 10:00, which has gone by, ticks Troll 14:00, and presses Save.
- Right answer: the edit is refused, and she can tick Kiruna 10:00 again, since the refusal says that it has to stay ticked.
- What it did: Kiruna 10:00's box vanished as she unticked it. Save said "Both reserved slots have to stay ticked, and end by the deadline. To change that, release them first." Following that advice would give up the backup that she's relying on. A reload brings the box back, but nothing says so.

### For the owner to decide
These break no rule in README.md or NOTES.md, but could hurt someone.
- **A command can be moved by hand while it's being sent.** Ann's #1 holds Kiruna 10:00 / Svalbard 12:00, and Svalbard fails at 10:02. The page offers Cora "Move to these slots", and doesn't warn that the main slot is under way. Ann then gets a notice and is told "Send it from Troll", and can no longer record that it went up at Kiruna. So it could be sent twice. Only a plan has to leave 15 minutes.
- **A disabled operator's command still shows as Covered.** Its page doesn't say that its operator can't sign in, it can't be handed to another, and a notice on it waits for a "Got it" that nobody can press. On People, a coordinator sees a disabled coordinator just like any other.
- **A disabled admin's invitations still work.** Eve invites a second address as an admin, and is then disabled. That link still makes an admin. The invitation is listed under People, but not who sent it.
- **"Add slots" goes back to today's date after each use.** A coordinator who added slots for tomorrow, and then typed just the next antenna and start, got a slot today. The message says only "Added to the book."
- **The 24-hour timeline hides some commands' numbers.** Of three ten-minute main slots in a row, only the last number could be read.
