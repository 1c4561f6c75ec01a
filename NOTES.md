# Notes

## Open questions
- **Should a command's page always give the deadline and ticks of the latest book?** After Back with no server, it gives those from when that page was last open, beside newer slots. So it can show a deadline of 18:00 that the book has already changed to 17:00. We'd say yes, by passing `Facts` the book's command in site/src/command_screen.stet, but that changes an answer.

## Rules that always hold
### Slots and reservations
1. A reservation is a main slot and a later backup at a different station. No command has a main slot alone.
2. Both slots are ones that the operator ticked, and both are over by the deadline, so an edit can't untick one or put it past the deadline. A backup may start as its main slot ends, and may end exactly at the deadline.
3. No two commands have the same main slot.
4. Nobody's backup is anybody's main slot, whichever was reserved first, and however old the screen.
5. Any number of commands may share a backup, but only if their main slots are all at different stations. So the loss of any one station never sends two commands to the same backup.
6. However many stations are down, and whatever times their outages are given, two commands are never told to use the same slot.
7. Nobody reserves a slot that has begun, a slot at a station that's down (unless it's shown as down only until an earlier time), or a backup that's already in use. A command that's on its backup can keep that as it moves, unless another command is in line for it.
8. A slot's station and times never change, and it isn't removed while a command holds it.
9. An antenna's slots never overlap.
10. A command that has been sent is never changed, and a slot carries only one command.
11. Giving or changing an outage's time never passes a backup that has begun to another command, even if that backup is over or lost. The refusal names the command that has it. Marking a station as down from now is never refused for this.
12. No move by hand, release or plan takes away a slot in which the command may have gone up, without asking first.
    - That's its main slot, and its backup if it has the use of that, from when the slot begins and even once it's over. A slot whose station has been down throughout doesn't count.
    - The question names each such slot, and says to mark the command as sent instead if it went up there. Cancelling changes nothing, and leaves a plan on the screen.
    - The change is refused unless the question named every slot that counts when it arrives.

### Moving commands
13. Making room leaves nobody worse off. Every command in the plan ends up Covered, and every other keeps its slots and any contact that it had.
14. A plan is saved whole, as it was shown, or not at all.
15. Nobody else reserves, moves or releases a command's slots without leaving its operator a notice. It says who did that and when, the slots that the command has now or that it has none, and then its old slots. For a plan, it also says which command needed the room.

### People
16. Only people who were invited see anything. Each of them sees every station, slot and command.
17. An **operator** enters commands in their own name. They edit, reserve for, withdraw and mark as sent only their own.
18. A **coordinator** can do that for anyone's command. Only coordinators enter stations and slots, and mark a station as down or working. They also invite and disable operators.
19. An **admin** is a coordinator who also gives out roles.
20. Only a coordinator can mark a command as sent in a slot whose station has been down for all of it so far, in one outage or several. That goes for a main slot and a backup alike, and an operator is told to ask a coordinator.
21. A command's maneuver notes are seen and searched only by its operator and the coordinators, so an operator never finds another's command by its notes. Only coordinators see email addresses.

### Screens
22. A screen that has lost the server for a minute never shows where to send without a warning.
23. Nobody else who signs in on a browser sees a half-filled command.
24. Searching changes nothing in the book, and finds a command by its number, satellite or operator whatever its notes say.

## Other rules
### Commands
- Times are in whole minutes, and a deadline can't be in the past.
- The proposal keeps a command's present contact if it can. Then it prefers a shared backup, the earliest main slot and the earliest backup. The operator may pick any other safe pair.
- A command for which no pair can be found waits in the book with no slots.
- The app never moves a reservation by itself, however urgent a newcomer is. Someone has to move it by hand, or apply a plan.
- If a new command's slots are refused, the command isn't entered, and its form stays open.
- In "Edit", a reserved slot always has its box. If it's unticked, the refusal names it and says to tick it again, with no advice to release.
- A slot that's ticked more than once counts once. A slot that has been removed, or has left the first screen, loses its tick when the ticks are next changed, unless it's reserved.
- A command can be marked as sent in a slot once that has begun, even after the deadline. That frees its other slot.
- If the station was down for only part of that slot, the operator may mark it. An outage that was marked some seconds into the slot's first minute, with no time given, is only part. For part or all of it, the question before saving names the station and says that it was down, and an answer is refused if that has changed since it was asked.
- Slots and sent commands leave the first screen a day after the slot began. An unsent command stays until it's withdrawn or marked as sent, and so does a command that was sent in its backup.

### Stations
- Two stations can't have the same name. In a station's or an antenna's name, case, extra spaces and invisible characters make no difference.
- A station is removed only if it has no slots to come, and no command holds or was sent in one of its slots.
- Coordinators may enter any number of slots and outages.
- The sample network only goes in a book with no stations, and its commands belong to whoever loads it.

### Outages
- A slot is lost if its station is down for any part of it. If the station is working again before it begins, its command returns to it.
- After two failures, two commands may need one backup. One that lost its main slot to an outage comes before one whose main slot merely went by. Otherwise the first to need it keeps it, or in a tie the lower number. The other is Stranded.
- "Down since" is today's if it has no date, and now if it's left blank. Before saving, the coordinator sees which commands' standings will change.
- While the station is down, a coordinator can change that time. A screen that shows another time or another outage is refused.
- The time can't be later than now, more than 24 hours before the present minute, or before the minute in which the station's previous outage ended. A refusal changes nothing, and leaves the form open.
- The outage counts from that time in every rule, including who is first in line. A typed time is the start of its minute, so it's earlier than an outage that was marked during that minute. The timeline hatches the station from then.
- A fast clock may have dated an outage later than now, with the effects in README.md's limits. If its start is still to come, the timeline hatches the station from now. If its end is, the station's slots from then on can be used, and marking it as working ends the outage now. A coordinator has to do that before reporting a new failure.

### Plans
- "Make room" is offered for a command that Needs slots, is Stranded, is On backup or has No backup, when no pair is on offer for it. Only its operator and the coordinators can ask. Asking saves nothing.
- A plan moves at least one other command. It lists each command's operator, old slots and new slots, and never its notes.
- Only a command that's Covered or has No backup may be moved, and only if its old and new main slots both begin more than 15 minutes after the present minute. The command that needs room may take any slot that hasn't begun.
- The rules for reserving are judged on the book after all the moves, so two commands may swap slots.
- The plan that's shown moves the fewest commands. Among those, in order: the command that needs room keeps its present contact as its main slot; the fewest others change their main slot; it gets the earliest main slot; the others' main slots are delayed least in total, where earlier counts as negative. The same book always gives the same plan.
- If there's no plan, the page says that moving up to three commands won't help. If the search gives up, the page says so, and shows no plan even if it had found one that may not be the best.
- A coordinator may apply any plan, and an operator one that touches only their own commands. Otherwise the operator is told to ask a coordinator.
- A plan stays on the screen as it was found. It's refused, with the reason, if one of its commands has been sent or withdrawn, or has different ticks, deadline or slots, if the command that needed the room is Covered by then, or if the plan now breaks a rule, including rule 12. Nothing else matters, such as the order of the ticks or a better plan. Nor does an edit to a name or notes, unless it drops the tick of a slot that had been removed, as README.md's limits say.

### Notices
- Reserving the slots that a command already has leaves no notice. Nor does withdrawing it or marking it as sent, whoever does that.
- Everyone sees a notice on the command's page, and a mark in the book's list. Its operator also sees it at the top of the book.
- It stays until that operator presses "Got it" or changes the slots, or the command is sent or withdrawn. Nobody else can press "Got it".
- A further change replaces who, when and which command needed the room, but the old slots stay. "Got it" from a screen that doesn't show the latest change is refused, even if both were in the same minute.

### Search
- The book's Search lists a command if each word is in its number, its satellite, its operator's name or notes that the person may read. A word may be part of a longer one, and order, case and accents make no difference.
- A number in a name is also found with other separators, so "4,471" finds "Cosmos 4471". In the notes it has to be written as it's typed.
- Notes are fetched when someone starts to search. Until they've come, the list has only what's found without them, and says so.
- It covers the commands in the list, sent ones included, and follows an edit to the notes without a reload.
- If any of the words is in a listed command's notes, the first line that has one is shown under the command's name.
- A line of over 100 characters is cut to the part around its first match. A "…" marks each cut, and counts as one of the 100.

### A screen that has lost the server
- After 40 seconds with no word from the server, every signed-in screen says that it may be out of date, and since when. That's the minute of the last book that it had, by the server's clock.
- The warning stays in sight as the screen scrolls, and the dialog for a plan or an outage repeats it. It can't be dismissed, and goes once the screen has caught up. Meanwhile the screen shows what it last knew.
- A hidden tab doesn't follow the book, so it may have the warning for a moment when it's shown again.

### A half-filled command
- "New command" and "Edit" come back as they were left, after a reload or a look at another screen, with the picked pair if that's still on offer.
- The browser keeps the form until it's saved, cancelled or discarded, or its owner signs out or someone else signs in. Once a command is saved, the next form is blank.
- In another tab, or if the date in UTC has changed meanwhile, a new command's form shows what was typed, and "Continue here" fills it in.
