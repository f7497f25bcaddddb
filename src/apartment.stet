// What the game supplies: objects, the travel times between them, and activities.

import ./needs { Needs }
import ./problems { Problem }

// Ids count up from 0, in the order that things were added.
pub type ObjectId = Int
pub type ActivityId = Int

// A piece of furniture, or any other spot that a resident can walk to.
pub data Object {
  name: Text,
  // How many residents can use it at once.
  places: u16,
  // The actions that can be performed here, such as "cook".
  offers: List<Text>,
}

pub data Step {
  // Any object that offers this action will do.
  action: Text,
  seconds: u32,
  // The points per hour that it takes off each need while it's being performed.
  relief: Needs = Needs {},
  // Further points per hour off loneliness, but only while another resident is performing a step
  // with `company` at the same object.
  company: u16 = 0,
  // The item that's left if the plan is abandoned during this step, such as "half-cooked meal".
  if_interrupted: Text? = none,
  // The item that's left if it's abandoned after this step, such as "hot meal". Without this, the
  // step's `if_interrupted` still applies once it's finished.
  makes: Text? = none,
}

// An item that calls for a chore, such as a dirty dish.
pub data Mess { name: Text, chore: ActivityId }

pub data Activity {
  name: Text,
  steps: List<Step>,
  // A chore can only be done to an item, and never from nothing.
  is_chore: Bool = false,
  // What it adds to a plan's score to be rid of one of this activity's items.
  tidying: u16 = 0,
  // What's left when it's finished. That chore has to be added first.
  leaves: Mess? = none,
  // With more than 1, the last step is shared by exactly this many: a host, who does any earlier
  // steps alone, and guests. A chore is for 1.
  people: u16 = 1,
}

pub type Apartment {
  pub readonly objects: List<Object>,
  pub readonly activities: List<Activity>,
  // The seconds that it takes to walk, as travel[from][to].
  travel: List<List<u32>>,
  // The objects that offer each action.
  offered_by: Map<Text, List<ObjectId>>,
}
  // The index lists just the objects that offer each action.
  claim every action: Text {
    every id: ObjectId { is_listed(@offered_by, action, id) == @offers(id, action) }
  }

pub fn Apartment.new() -> Apartment {
  Apartment { objects: [], activities: [], travel: [], offered_by: Map() }
}

// `travel` has the seconds between the new object and each earlier one, in either direction.
pub fn Apartment.add_object(edit self, take object: Object, travel: [u32]) -> ObjectId {
  id = @objects.size
  if travel.size != id { fail Problem.wrong_travel_count(id) }

  for from, seconds in travel { @travel[from].push(seconds) }
  @travel.push(copy travel + [0])
  list_offers(id, object.offers, edit @offered_by)
  @objects.push(object)
  id
}

fn list_offers(id: ObjectId, actions: [Text], edit offered_by: Map<Text, List<ObjectId>>) {
  claim every action: Text {
    every other: ObjectId {
      is_listed(offered_by, action, other)
        == (is_listed(old offered_by, action, other) or (other == id and actions.has(action)))
    }
  }

  for done, offer in actions {
    invariant every action: Text {
      every other: ObjectId {
        is_listed(offered_by, action, other)
          == (is_listed(old offered_by, action, other)
            or (other == id and actions[..done].has(action)))
      }
    }

    offered_by.get_or_insert(offer, []).push_unique(id)
  }
}

spec fn is_listed(offered_by: Map<Text, List<ObjectId>>, action: Text, id: ObjectId) -> Bool {
  offered_by.get(action) is some(ids) and ids.has(id)
}

pub fn Apartment.set_travel(edit self, from: ObjectId, to: ObjectId, seconds: u32) {
  @check_object(from)
  @check_object(to)
  @travel[from][to] = seconds
}

pub fn Apartment.set_places(edit self, id: ObjectId, places: u16) {
  @check_object(id)
  @objects[id].places = places
}

pub fn Apartment.add_activity(edit self, take activity: Activity) -> ActivityId {
  if activity.steps.is_empty() { fail Problem.no_steps }
  if activity.steps.find_where(step => step.seconds == 0) is some(at) {
    fail Problem.step_takes_no_time(at)
  }

  if activity.people == 0 { fail Problem.no_people }
  if activity.is_chore and activity.people > 1 { fail Problem.shared_chore }
  if activity.leaves is some(mess) { @check_activity(mess.chore) }

  @activities.push(activity)
  @activities.size - 1
}

// An object that doesn't exist has no places.
pub spec fn Apartment.places(self, id: ObjectId) -> Int { @objects.get(id)?.places else 0 }

pub spec fn Apartment.offers(self, id: ObjectId, action: Text) -> Bool {
  0 <= id < @objects.size and @objects[id].offers.has(action)
}

pub spec fn Apartment.has_same_walks_as(self, other: Apartment) -> Bool { @travel == other.travel }

pub fn Apartment.check_object(self, id: ObjectId) {
  if not 0 <= id < @objects.size { fail Problem.unknown_object(id) }
}

pub fn Apartment.check_activity(self, id: ActivityId) {
  if not 0 <= id < @activities.size { fail Problem.unknown_activity(id) }
}

// Someone who's already at an object doesn't walk, whatever time the game has set for that.
pub fn Apartment.travel_seconds(self, from: ObjectId, to: ObjectId) -> u32 {
  if from == to { 0 } else { @travel[from][to] }
}

pub fn Apartment.objects_offering(self, action: Str) -> [ObjectId] {
  claim every id: ObjectId { result.has(id) == @offers(id, action) }

  @offered_by.get(action) else []
}
