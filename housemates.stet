// Residents of a shared apartment who look after themselves. This file has the calls that a game
// makes, and its parts have what happens as time passes.

part src/seconds, src/turns, src/gatherings
part src/specs/earnings, src/specs/inventory, src/specs/togetherness

import ./src/apartment { Activity, ActivityId, Apartment, Mess, Object, ObjectId, Step }
import ./src/events { Event, Journal, ResidentId, Switch }
import ./src/invitations { Invitee, has_guests, invitation }
import ./src/items { Clutter, Item, ItemId }
import ./src/narration { narrate }
import ./src/needs { Levels, Need, Needs, max_level }
import ./src/planner { Rival, best_choice, detour }
import ./src/plans { are_distinct }
import ./src/problems { Problem }
import ./src/resident { Choice, Meeting, Posture, Resident, a_second_into }
import ./src/scoring { Outlook, Personality }
import ./src/vacancies { holders, vacancies_for }

// Residents think again whenever anyone ends a walk or a step, and otherwise this often.
export const seconds_between_thoughts = 10

// An apartment and everyone who lives in it.
pub type Home {
  margin: u16,
  apartment: Apartment,
  residents: List<Resident> = [],
  clutter: Clutter,
  now: Int = 0,
  has_news: Bool = false,
}
  // No object has more reservations than places.
  claim every object: ObjectId { holders(@residents, object) <= @apartment.places(object) }
  // Every plan is made of the game's own steps, at objects that offer them.
  claim every resident in @residents { resident.follows(@apartment) }
  // Objects and activities stay as the game gave them.
  claim every pub method except [add_object, set_places] {
    @apartment.objects == old @apartment.objects
  }
  claim every pub method except [add_activity] {
    @apartment.activities == old @apartment.activities
  }
  // No item is ever in two places, or in two plans.
  claim every id: ItemId { @copies(id) <= Int(id < @clutter.next_id) }
  // Only time can take an item away.
  claim every pub method except [advance] { @has_every_item_of(old self) }
  // Only time, or the game's own story, changes anyone's needs.
  claim every pub method except [advance, set_needs] {
    every id, was in old @residents { @residents.get(id)?.levels == was.levels }
  }
  // The margin stays as the game set it, and only time changes what anyone is doing.
  claim every pub method { @margin == old @margin }
  claim every pub method except [advance] {
    every id, was in old @residents { @residents.get(id)?.choice() == was.choice() }
  }
  // Each gathering keeps together, until someone leaves it.
  claim every pub method {
    if (old self).keeps_gatherings() { @keeps_gatherings() }
  }

// The harm that reservations are there to prevent: more bodies at work on an object than fit.
pub proof fn no_object_is_overcrowded(home: Home, object: ObjectId) {
  claim home.residents.count(resident => resident.posture is :performing and resident.at == object)
    <= home.apartment.places(object)
}

// Someone who's moving in. `at` is the object where they start.
pub data Newcomer { name: Text, personality: Personality, needs: Needs, at: ObjectId }

// How a resident is right now.
pub data Status {
  needs: Needs,
  // Where they are, or where they're walking to.
  at: ObjectId,
  posture: Posture,
  activity: ActivityId?,
  // Each object where they hold a place.
  reservations: List<ObjectId>,
  // The item that they've picked up.
  carrying: ItemId?,
  // Who's still in their gathering, themselves included: the host, and then the guests as invited.
  gathering: List<ResidentId>,
}

// Makes an empty home. A plan has to score at least `margin` more than the one that's under way to
// replace it.
export fn Home.new(margin: u16) -> Home {
  claim result.margin == margin and result.keeps_gatherings()

  Home { margin, apartment: Apartment.new(), clutter: Clutter.new() }
}

// Adds an object. `travel` has the seconds that it takes to walk between this object and each
// earlier one, in the order of their ids.
export fn Home.add_object(edit self, object: Object, travel: [u32]) -> ObjectId fails Problem {
  claim @apartment.objects == old @apartment.objects + if succeeds { [object] } else { [] }
  claim if fails { identical(self, old self) }

  @apartment.add_object(object, travel)
}

// Changes how long a walk takes, in one direction. A walk that's under way keeps its time. If this
// lengthens one that's still ahead in a plan, its resident looks for a shorter route whenever
// residents think, until that plan ends.
export fn Home.set_travel(edit self, from: ObjectId, to: ObjectId, seconds: u32) fails Problem {
  claim if fails { identical(self, old self) }

  @apartment.check_object(from)
  @apartment.check_object(to)
  before = @apartment.travel_seconds(from, to)
  @apartment.set_travel(from, to, seconds)
  if @apartment.travel_seconds(from, to) > before {
    for edit resident in @residents { resident.note_longer_walk(from, to) }
  }
}

// Changes how many places an object has, and 0 puts it out of order. Residents notice when they
// next think. Nobody is ever put out of a place, so it fails if they hold more than this many
// there.
export fn Home.set_places(edit self, object: ObjectId, places: u16) fails Problem {
  // The object has the new number, and the rest of it and every other object are as they were.
  claim @apartment.objects.size == old @apartment.objects.size
  claim every id, was in old @apartment.objects {
    @apartment.objects[id] == if succeeds and id == object { Object { ..was, places } } else { was }
  }

  claim @apartment.has_same_walks_as(old @apartment)

  // Nobody loses a point, a plan or a second of work, and no item is touched.
  claim identical(self, Home { ..old self, apartment: @apartment })

  // Any number is accepted that leaves a place for everyone who holds one.
  claim succeeds
    == (0 <= object < @apartment.objects.size and holders(@residents, object) <= places)

  claim if fails { identical(self, old self) }

  @apartment.check_object(object)
  held = @residents.count(resident => resident.reserves(object))
  if places < held { fail Problem.places_held(held) }
  @apartment.set_places(object, places)
}

// Adds an activity, which residents can choose whenever the furniture offers all of its steps.
export fn Home.add_activity(edit self, activity: Activity) -> ActivityId fails Problem {
  claim @apartment.activities == old @apartment.activities + if succeeds { [activity] } else { [] }
  claim if fails { identical(self, old self) }

  @apartment.add_activity(activity)
}

export fn Home.add_resident(edit self, newcomer: Newcomer) -> ResidentId fails Problem {
  claim if succeeds {
    @residents.get(result) is some(added)
      and added.personality == newcomer.personality
      and added.levels.are_exactly(newcomer.needs)
  }

  claim if fails { identical(self, old self) }

  @apartment.check_object(newcomer.at)
  levels = Levels.from_points(newcomer.needs) else fail Problem.too_many_points
  id = @residents.size
  @residents.push(Resident.new(id, newcomer.name, newcomer.personality, levels, newcomer.at))
  id
}

// Sets a resident's needs, for something that happens in the game's own story.
export fn Home.set_needs(edit self, resident: ResidentId, needs: Needs) fails Problem {
  claim if succeeds {
    @residents.get(resident) is some(after) and after.levels.are_exactly(needs)
  }

  claim every id, was in old @residents {
    id == resident or @residents.get(id)?.levels == was.levels
  }

  claim if fails { identical(self, old self) }

  @check_resident(resident)
  levels = Levels.from_points(needs) else fail Problem.too_many_points
  @residents[resident].set_levels(levels)
}

// Leaves an item at an object, for something that happens in the game's own story.
export fn Home.add_mess(edit self, mess: Mess, at: ObjectId) -> ItemId fails Problem {
  claim if fails { identical(self, old self) }

  @apartment.check_activity(mess.chore)
  @apartment.check_object(at)
  @clutter.add_mess(mess, at).id
}

// Lets time pass, and returns what everyone did, in order.
export fn Home.advance(edit self, seconds: u32) -> List<Event> {
  // Everyone lives each second once, and nothing else changes their needs.
  claim Home.pass_second.calls.size == seconds and @now == old @now + seconds
  claim Resident.live_second.calls.size == seconds * old @residents.size
  claim Resident.set_levels never called

  // No plan takes credit for work that wasn't done, and none is dropped for less than the margin.
  claim before Resident.begin(choice: choice, clutter: clutter) {
    choice.plan.starts_fairly(old @apartment, clutter.items)
  }

  claim before Resident.abandon(switch: switch) {
    switch.reason.score >= switch.beaten_score + old @margin
  }

  // Those scores are the real ones, which `reconsider` proves.
  claim never uses Resident.abandon except [Home.reconsider]
  claim never uses Resident.reroute except [Home.find_way_round]
  claim never uses Resident.note_leaver except [Home.take_turn]
  claim never uses Resident.call_off except [Home.call_off]
  claim never uses Resident.new

  var journal = Journal { now: @now }
  for passed in 0..seconds {
    // This makes the proof quicker and steadier.
    invariant @residents.size == old @residents.size
      and Resident.live_second.calls.size == passed * @residents.size

    @pass_second(edit journal)
  }

  journal.events
}

// Returns the seconds that have passed since the home was made.
export fn Home.time(self) -> Int { @now }

export fn Home.status(self, resident: ResidentId) -> Status fails Problem {
  @check_resident(resident)
  found = @residents[resident]
  Status {
    needs: found.levels.points(),
    at: found.at,
    posture: found.posture,
    activity: found.activity(),
    reservations: found.reservations(),
    carrying: found.item_in_hand(),
    gathering: @still_gathered(found.gathering()),
  }
}

// Returns the items that are lying around, in the order of their ids. That includes any that
// someone is on their way to pick up.
export fn Home.items(self) -> List<Item> {
  awaited = @residents.filter_map(resident => resident.item_to_collect())
  (awaited + @clutter.items).sorted_by(item => item.id)
}

// Says what happened and why, in English, for a log or a debugging overlay. It fails if it has to
// name a resident, activity, step or object that this home doesn't have.
export fn Home.explain(self, event: Event) -> Text fails Problem {
  @check_resident(event.resident)
  "{@residents[event.resident].name} {narrate(event, @apartment, @residents)}"
}

// Fails unless these bytes can be passed as text. Any other call aborts the process if it's given
// text that isn't UTF-8, so check it here first.
export fn check_text(bytes: [u8]) fails Problem {
  if bytes.utf8() is none { fail Problem.not_utf8 }
}

// Says what was wrong with a call, in English.
export fn explain_problem(problem: Problem) -> Text { "{problem}" }

fn Home.check_resident(self, id: ResidentId) {
  if not 0 <= id < @residents.size { fail Problem.unknown_resident(id) }
}
