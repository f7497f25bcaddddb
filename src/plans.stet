// A plan is what's left of an activity, with an object chosen for each step.

import ./apartment { ActivityId, Apartment, ObjectId }
import ./events { ResidentId }
import ./items { Item, Progress }
import ./needs { Needs }

// A stretch of time, in seconds from now.
pub data Span { from: Int, until: Int }

pub fn Span.overlap(self, other: Span) -> Int {
  max(min(@until, other.until) - max(@from, other.from), 0)
}

// One step of a plan.
pub data Leg {
  // Its position among the activity's steps.
  step: Int,
  object: ObjectId,
  seconds_left: u32,
  relief: Needs,
  company: u16 = 0,
} where seconds_left >= 1

// The first leg is the one that's under way, or next. Legs are dropped as they're finished.
pub data Plan {
  activity: ActivityId,
  legs: List<Leg>,
  // The item that this plan carries on with, which has to be collected before the first leg.
  item: Item? = none,
  is_item_in_hand: Bool = false,
  // Who shares the last leg: the host, and then the guests as invited. It's empty in a plan for
  // one.
  gathering: List<ResidentId> = [],
} where legs.size >= 1

// The plan is the rest of one of the game's activities, with no step skipped or changed, and each
// at an object that offers it. Only the first can be partly done.
pub spec fn Plan.follows(self, apartment: Apartment) -> Bool {
  activity = apartment.activities.get(@activity) else return false
  first = @legs[0].step
  0 <= first and first + @legs.size == activity.steps.size and every at, leg in @legs {
    step = activity.steps[first + at]
    leg.step == first + at
      and apartment.offers(leg.object, step.action)
      and leg.relief == step.relief
      and leg.company == step.company
      and leg.seconds_left <= step.seconds
      and (at == 0 or leg.seconds_left == step.seconds)
  }
}

// The plan has just the work left that an item with this progress has.
pub spec fn Plan.stands_at(self, apartment: Apartment, progress: Progress) -> Bool {
  activity = apartment.activities.get(@activity) else return false
  step = activity.steps.get(progress.step) else return false
  @legs[0].step == progress.step and @legs[0].seconds_left + progress.seconds_done == step.seconds
}

pub spec fn Plan.carries_on(self, apartment: Apartment, item: Item) -> Bool {
  item.activity == @activity and @stands_at(apartment, item.progress)
}

// A new plan takes no credit for work, except for what has gone into one of these items.
pub spec fn Plan.starts_fairly(self, apartment: Apartment, items: [Item]) -> Bool {
  if not @follows(apartment) or @is_item_in_hand { return false }
  match @item {
    some(item) => items.has(item) and @carries_on(apartment, item)
    none => not apartment.activities[@activity].is_chore and @stands_at(apartment, Progress {})
  }
}

// The plans differ only in where their steps are performed, and who with.
pub spec fn Plan.has_same_work_as(self, other: Plan) -> Bool {
  @activity == other.activity
    and @item == other.item
    and @is_item_in_hand == other.is_item_in_hand
    and @legs.size == other.legs.size
    and every at, leg in @legs { leg == Leg { ..other.legs[at], object: leg.object } }
}

// Any shared step is with the same people, at the same object.
pub spec fn Plan.has_same_meeting_as(self, other: Plan) -> Bool {
  @gathering == other.gathering
    and (@gathering.is_empty() or @last_leg().object == other.last_leg().object)
}

// The plan has as many different people as the game asked for.
pub spec fn Plan.has_its_people(self, apartment: Apartment) -> Bool {
  activity = apartment.activities.get(@activity) else return false
  @gathering.size == (if activity.people > 1 { Int(activity.people) } else { 0 })
    and are_distinct(@gathering)
}

pub spec fn are_distinct(ids: [ResidentId]) -> Bool {
  every at, id in ids {
    every earlier in 0..at { ids[earlier] != id }
  }
}

// The plan is a guest's: just the seconds of the host's last step that are left, and no item.
pub spec fn Plan.is_share_of(self, hosted: Plan) -> Bool {
  @activity == hosted.activity
    and @gathering == hosted.gathering
    and @legs.size == 1
    and @legs[0] == hosted.last_leg()
    and @item is none
}

pub fn Plan.last_leg(self) -> Leg { @legs[@legs.size - 1] }

// Says whether the leg at this position is performed by a whole gathering.
pub fn Plan.is_shared(self, at: Int) -> Bool { at == @legs.size - 1 and not @gathering.is_empty() }

// Returns where the plan's item is, until it's been picked up.
pub fn Plan.pickup(self) -> ObjectId? {
  if @is_item_in_hand { none } else { @item?.at }
}

// Returns where the walk to the leg at this position starts, for someone who leaves from `start`.
// This is the plan's route: by way of any item that's still to be fetched, and then leg by leg.
fn Plan.origin(self, at: Int, start: ObjectId) -> ObjectId {
  if at > 0 { @legs[at - 1].object } else { @pickup() else start }
}

// Returns the seconds of walking before the leg at this position. The first leg's include the walk
// to the item.
pub fn Plan.walk_before(self, at: Int, apartment: Apartment, start: ObjectId) -> Int {
  origin = @origin(at, start)
  fetching = if at == 0 { apartment.travel_seconds(start, origin) } else { 0 }
  Int(fetching) + apartment.travel_seconds(origin, @legs[at].object)
}

// Returns when each leg will be performed, by someone who leaves `start` after `delay` seconds. A
// shared leg can't start until the others are ready.
pub fn Plan.stays(
  self,
  apartment: Apartment,
  start: ObjectId,
  others_ready: Int,
  delay: Int = 0,
) -> List<Span> {
  var time = delay, stays = List<Span>()
  for at, leg in @legs {
    ready = time + @walk_before(at, apartment, start)
    from = if @is_shared(at) { max(ready, others_ready) } else { ready }
    time = from + leg.seconds_left
    stays.push(Span { from, until: time })
  }

  stays
}

// Returns the seconds of walking that are left, for someone who leaves from `start`.
pub fn Plan.walking(self, apartment: Apartment, start: ObjectId) -> Int {
  var seconds = 0
  for at in 0..@legs.size { seconds += @walk_before(at, apartment, start) }
  seconds
}

// Returns the seconds until someone who leaves from `start` is ready for the last leg.
pub fn Plan.lead_time(self, apartment: Apartment, start: ObjectId) -> Int {
  @walking(apartment, start) + @legs[..@legs.size - 1].sum(leg => Int(leg.seconds_left))
}

// Says whether someone who leaves from `start` will go straight from one object to a leg at the
// other. That leaves out the walk to an item, which begins in the same second as the plan, before
// the game can change it.
pub fn Plan.has_walk(self, start: ObjectId, from: ObjectId, to: ObjectId) -> Bool {
  any at, leg in @legs { leg.object == to and @origin(at, start) == from }
}

// A plan reserves one place at each object that it has yet to finish with. No other record of
// reservations is kept, so none can outlive its plan.
pub fn Plan.reserves(self, object: ObjectId) -> Bool { @legs.any(leg => leg.object == object) }
