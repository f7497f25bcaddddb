// What the game is told: each action that a resident takes, and the reason for it.

import ./apartment { ActivityId, ObjectId }
import ./items { Item }
import ./scoring { Reason }

pub type ResidentId = Int

pub data Walk { from: ObjectId, to: ObjectId, seconds: u32 }

// `step` is a position among the activity's steps, and `seconds` is the time that it has left.
pub data Task { step: Int, object: ObjectId, seconds: u32 }

// The plan that won, and what the rest of the abandoned one was worth at that moment.
pub data Switch { to: ActivityId, reason: Reason, beaten_score: Int }

pub type Action =
  // Chose the activity, and reserved a place for each of its steps.
  | begin
  // Set off for an object. A walk is never cut short.
  | walk(Walk)
  // Picked up an item, to carry on with it.
  | pick_up(Item)
  // Left an item, which is either a new one or the one that they'd picked up.
  | put_down(Item)
  // Finished with the item that they'd picked up, which is now gone.
  | use_up(Item)
  // Started a step.
  | perform(Task)
  // Finished the activity's last step.
  | finish
  // Gave up the activity and all of its reservations. The `begin` of the new one follows.
  | abandon(Switch)
  // Has nothing to do, and would begin the activity if other residents weren't in the way.
  | wait
  // Invited this resident to share the activity's last step. The guest's own `begin` follows.
  | invite(ResidentId)
  // Is ready for the shared step, and stands at its object until the others are.
  | wait_for_others
  // Is idle and holds nothing, because this resident has left their gathering.
  | call_off(ResidentId)

pub data Event {
  // In seconds since the home was made.
  time: Int,
  resident: ResidentId,
  action: Action,
  // The activity that the action is part of, and why it was chosen.
  activity: ActivityId,
  reason: Reason,
}

// The events of one call, in order.
pub data Journal { now: Int, events: List<Event> = [] }
