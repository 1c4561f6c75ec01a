# Reviews

## 2027-01-09, at 5b667da
Three bugs were found. None double-books a slot, gives away a note or loses anything that was saved.

### What was tried
- Scenes with the real page: odd deadlines and station names, 101 ticks, some thirty odd searches, two people editing one command, a question left open through someone else's change, lost replies, going offline, a restart, a wrong clock, strangers, repeated invitations, and demoting someone while they search.
- The built server in Chromium, with 10,000 slots and 500 commands of 100 ticks each. Screens opened within about a second, and a keystroke usually took well under one.
- "Make room" on the built server, with books that test/busy_books.py doesn't have.

### Bugs
**1. "Make room" gives up on a book that's well within the promised size.**
- Input: 60 commands have their main slots at one station, and their backups one after another at ten others. Each ticks its own two slots and up to 18 backups before its own. #61 ticks the last 20 backups, and asks for room. With the `Book` of test/busy_books.py:

      backups = [book.slot(1 + n % 10, 120 + 10 * n) for n in range(60)]
      for n, backup in enumerate(backups):
          main = book.slot(0, 60)
          book.command([main] + backups[max(0, n - 18):n + 1], main, backup)
      book.command(backups[-20:])
      print(book.find_plan())

- Right answer: a plan, or that there's none. NOTES.md promises an answer within two seconds for 200 commands of 20 ticks each, and lets only a harder search give up.
- What it did: `gave_up`, after 0.25 s, and the page said "The search gave up". It did the same with the book filled out to exactly 200 commands of 20 ticks.
- That can hide a real plan. Add the lines below before the last command, which is then #63. The search still gives up, though `room/apply` accepted a plan written by hand: #63 to `backups[58]` / `backups[59]`, #59 to `b1` / `backups[57]`, #61 to `m1` / `b2`, and #62 to `f1` / `f2`.

      m1, m2, b1, b2 = book.slot(0, 60), book.slot(0, 60), book.slot(1, 100), book.slot(2, 90)
      f1, f2 = book.slot(3, 70), book.slot(4, 80)
      book.commands[58][0][1] = b1
      book.command([m1, b1, b2], m1, b1)
      book.command([m2, b2, f1, f2], m2, b2)

**2. A half-filled new command is lost if one of its ticks is over 12 hours away.**
- Input: at 09:00 on Monday, open "New command". Enter PETREL, a deadline of Tuesday 18:00 and the notes "CDM-4471", and tick Kiruna on Monday at 10:00 and Troll on Tuesday at 11:00. Reload, or press "Stations" and then Back.
- Right answer: the form comes back whole. It does if the second tick is Troll on Monday at 10:30, and src/ticks.tests expects that "ticks come back after a reload, or a look at another screen".
- What it did: the satellite, time and notes were blank, the date was Monday again, and only Monday's tick was left. A message quoted the typed text, but said nothing of the lost tick. The built server in Chromium lost the form too.

**3. A plan is refused after an edit to just the notes or the satellite's name.**
- Input: Ann's #1 holds Kiruna 10:00 / Svalbard 12:00, and also ticks Troll 10:30 and Troll 14:00. Bo's #2 ticks only the two slots that #1 holds. Cora removes Troll 14:00, and then opens the plan for #2. Ann changes only #1's satellite name. Cora applies the plan.
- Right answer: it's accepted. Nobody changed a tick since it was made, and NOTES.md says that nothing else matters, "such as a satellite's name".
- What it did: "Nothing was moved. #1 TERN-2 has had its ticks changed since this plan was made." An edit to the notes does the same. A new plan is then accepted.

### For the owner to decide
These follow README.md and NOTES.md, but could hurt someone. In each, Ann's #1 holds Kiruna 10:00 and Bo's #2 holds Troll 10:30, and they share Svalbard 12:00.
- **A command's contact can change with no notice.** If Kiruna is down, and is marked as working at 09:59, #1 goes from "send at 12:00" to "send at 10:00". If #1 has missed its main slot, and Troll fails at 10:15, #1 goes from On backup to Stranded. Ann learns of either only by looking.
- **A mistaken outage can't be taken back.** Marking Kiruna as down at 10:02, and as working three seconds later, leaves #1's main slot lost and #2 with no backup.
- **A late report can leave the backup with the wrong command.** At 12:02, with neither marked as sent, "Troll, down since 10:20" is refused. #1 keeps the backup, though it may only be unreported, and #2 is Stranded.
- **A screen that's offline goes on saying where to send.** It warns that it's out of date, but once that was dismissed, it still said "Send it from Kiruna" half an hour into Kiruna's outage, with no warning.
- **A wrong clock is believed.** After a clock three hours fast marked Kiruna as down, Ann could mark #1 as sent there. With a clock that's set back, a slot that was over could be reserved.
- **A coordinator can change a command's deadline or notes, and its operator gets no notice.**
- **One station can be entered twice** as "Tromsø" and "Tromso", or "Kiruna" and "Kiruna.", so that it counts as two.
