// What an operator is told when someone else changes their command's slots.
import json { Json }
import ./pair { Pair }

// Each change has an id of its own, since one person can make two at the same time of day.
// `room_for` is the number of the command that needed the room, if the change was part of a plan.
pub data Change { id: Text, by_id: Text, at: Moment, room_for: Int? = none }

pub Change is Json

// `old_slots` is from before the first change that the operator hasn't acknowledged.
pub data Notice { latest: Change, old_slots: Pair? }

pub Notice is Json
