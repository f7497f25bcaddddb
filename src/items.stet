// The things that residents leave lying around.

import ./apartment { Activity, ActivityId, Mess, ObjectId }

// An item keeps its id, though not always its name, until it's used up.
pub type ItemId = Int

// How far an activity has got: the step that's next, and the seconds already put into it.
pub data Progress { step: Int = 0, seconds_done: u32 = 0 }

// Something that stands for unfinished work. Anyone can pick it up and carry on from `progress`.
pub data Item { id: ItemId, name: Text, at: ObjectId, activity: ActivityId, progress: Progress }

// The items that are in nobody's plan. An item moves into the plan that reserves it, so two
// residents can't go for the same one.
pub type Clutter { pub readonly items: List<Item>, pub readonly next_id: ItemId }

pub spec fn Clutter.copies(self, id: ItemId) -> Int { @items.count(item => item.id == id) }

// This is 1 if the id has been given out since `before`, and otherwise 0.
pub spec fn Clutter.issued_since(self, before: Clutter, id: ItemId) -> Int {
  Int(id < @next_id) - Int(id < before.next_id)
}

pub fn Clutter.new() -> Clutter { Clutter { items: [], next_id: 0 } }

pub fn Clutter.new_id(edit self) -> ItemId {
  @next_id += 1
  @next_id - 1
}

pub fn Clutter.add(edit self, take item: Item) { @items.push(item) }

pub fn Clutter.add_mess(edit self, mess: Mess, at: ObjectId) -> Item {
  item = Item { id: @new_id(), name: mess.name, at, activity: mess.chore, progress: Progress {} }
  @add(item)
  item
}

pub fn Clutter.remove(edit self, id: ItemId) { @items.retain(item => item.id != id) }

// Returns the name from the latest step that has work in it by this point and gives one, if any.
pub fn leftover_name(activity: Activity, progress: Progress) -> Text? {
  if progress.seconds_done > 0 and activity.steps[progress.step].if_interrupted is some(name) {
    return name
  }

  finished = try activity.steps[..progress.step].last_where(step => {
    step.makes is not none or step.if_interrupted is not none
  })

  finished.makes else finished.if_interrupted
}

// Once there's something to show for an activity, no further work on it takes that away.
pub proof fn more_work_never_loses_an_item(activity: Activity, earlier: Progress, later: Progress) {
  require 0 <= earlier.step <= later.step < activity.steps.size
  require earlier.step < later.step or earlier.seconds_done <= later.seconds_done

  claim if leftover_name(activity, earlier) is not none {
    leftover_name(activity, later) is not none
  }
}
