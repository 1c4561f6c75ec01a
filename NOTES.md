# Notes

## Open questions
- **Should an outage that a fast clock dated later hold back an operator's send?** We say no, and go by the recorded times, as the book can't know when it began. So until a coordinator changes that time, the operator can still mark a command as sent in a slot that the station really missed. The alternative is to leave every send at that station to a coordinator meanwhile.

## Rules that always hold
### Slots and reservations
1. A reservation is a main slot and a later backup at a different station. No command has a main slot alone.
2. Both slots are ones that the operator ticked, and both are over by the deadline.
3. No two commands have the same main slot.
4. Nobody's backup is anybody's main slot, whichever was reserved first, and however old the screen.
5. Any number of commands may share a backup, but only if their main slots are all at different stations. So the loss of any one station never sends two commands to the same backup.
6. However many stations are down, and whatever times their outages are given, two commands are never told to use the same slot.
7. Nobody reserves a slot that has begun, a slot at a station that's down (unless it's shown as down only until an earlier time), or a backup that's already in use. A command that's on its backup can keep that as it moves, unless another command is in line for it.
8. A slot's station and times never change, and it isn't removed while a command holds it.
9. An antenna's slots never overlap.
10. A command that has been sent is never changed, and a slot carries only one command.
11. Giving or changing an outage's time never passes a backup that has begun to another command.

### People
12. Only people who were invited see anything. Each of them sees every station, slot and command.
13. An **operator** enters commands in their own name. They edit, reserve for, withdraw and mark as sent only their own.
14. A **coordinator** can do that for anyone's command. Only coordinators enter stations and slots, and mark a station as down or working. They also invite and disable operators.
15. An **admin** is a coordinator who also gives out roles.
16. Only a coordinator can mark a command as sent in a slot whose station has been down throughout, whether that's its main slot or its backup.
17. A command's maneuver notes are seen only by its operator and the coordinators. Only coordinators see email addresses.

## Other rules
- Every time is in UTC, in whole minutes.
- The proposal keeps a command's present contact if it can. Then it prefers a shared backup, the earliest main slot and the earliest backup. The operator may pick any other safe pair.
- A backup may start as its main slot ends, and may end exactly at the deadline.
- A command for which no pair can be found waits in the book with no slots, and everyone sees that it needs them.
- The app never moves a reservation by itself, however urgent a newcomer is. It shows who holds each slot, and that operator or a coordinator can move.
- If a new command's slots are refused, the command isn't entered, and its form stays open.
- A slot is lost if its station is down for any part of it. If the station is working again before it begins, its command returns to it.
- A coordinator who marks a station as down may give a time as "Down since". With no date it's today's, and left blank it's now. Before saving, they see which commands' standings will change.
- While the station is down, a coordinator can change that time. A screen that shows another time or another outage is refused.
- The outage counts from that time in every rule, including who is first in line. A typed time is the start of its minute, so it's earlier than an outage that was marked during that minute.
- The time can't be later than now, more than 24 hours before the present minute, or before the minute in which the station's previous outage ended.
- A time that would pass on a backup that has begun is refused, naming the command that has it, even if that backup is over or lost. A refusal changes nothing, and leaves the form open. Marking a station as down from now is never refused for this.
- While an outage's recorded end is still to come, as after a fast clock, the station is shown as down until that time, and its slots from then on can be used. A coordinator can mark it as working again, which ends the outage now. To report a new failure meanwhile, they do that first.
- A main slot that goes by counts as missed until the command is marked as sent. That can be done once the slot has begun, even after the deadline, and it frees the other slot.
- If a slot's station has been down for all of it so far, in one outage or several, the operator is told to ask a coordinator. If it was down for only part, the operator may mark the command as sent. An outage that was marked some seconds into the slot's first minute, with no time given, is only part. Either way, the question before saving names the station and says that it was down, and an answer is refused if that has changed since it was asked.
- After two failures, two commands may need one backup. One that lost its main slot to an outage comes before one whose main slot merely went by. Otherwise the first to need it keeps it, or in a tie the lower number. The other is shown as stranded.
- There's no alarm or mail about an outage.
- An edit can't untick a reserved slot or put it past the deadline, and a deadline can't be in the past.
- Each person can have up to 500 commands that aren't marked as sent. Coordinators' slots and outages have no limit.
- A command can have up to 100 ticks. A slot that has been removed, or has left the first screen, loses its tick when the ticks are next changed, unless it's reserved.
- A slot lasts up to a day. Up to 100 are added at once, and the first starts in the coming year.
- Two stations can't have the same name. In a station's or an antenna's name, case, extra spaces and invisible characters make no difference.
- A station is removed only if it has no slots to come, and no command holds or was sent in one of its slots.
- Slots and sent commands leave the first screen a day after the slot began. An unsent command stays until it's withdrawn or marked as sent, and so does a command that was sent in its backup.
- The sample network only goes in a book with no stations, and its commands belong to whoever loads it.
