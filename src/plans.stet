// A plan is what's left of an activity, with an object chosen for each step.

import ./apartment { ActivityId, ObjectId }
import ./items { Item }
import ./needs { Needs }

// One step of a plan.
pub data Leg {
  // Its position among the activity's steps.
  step: Int,
  object: ObjectId,
  seconds_left: u32,
  relief: Needs,
  company: u16 = 0,
} where seconds_left >= 1

// The first leg is the one that's under way, or next. Legs are dropped as they're finished.
pub data Plan {
  activity: ActivityId,
  legs: List<Leg>,
  // The item that this plan carries on with, which has to be collected before the first leg.
  item: Item? = none,
  is_item_in_hand: Bool = false,
} where legs.size >= 1

// Returns where the plan's item is, until it's been picked up.
pub fn Plan.pickup(self) -> ObjectId? {
  if @is_item_in_hand { none } else { @item?.at }
}

// A plan reserves one place at each object that it has yet to finish with. No other record of
// reservations is kept, so none can outlive its plan.
pub fn Plan.reserves(self, object: ObjectId) -> Bool { @legs.any(leg => leg.object == object) }
