// Finds the plans that are open to a resident, and picks one.

import ./apartment { ActivityId, ObjectId }
import ./invitations { Invitee, has_guests, with_guests }
import ./items { Item, Progress }
import ./needs { parts_per_point }
import ./plans { Leg, Plan }
import ./resident { Choice }
import ./routes { shortest_route }
import ./scoring { Outlook, Reason }
import ./vacancies { is_free }

// The activity that's under way, and what the rest of it is worth now.
pub data Rival { activity: ActivityId, score: Int }

// What happens to a plan's guests when another route is tried. Who would come depends on the route,
// so a host who has yet to invite anyone picks them afresh.
type Guests = kept | picked_from([Invitee])

spec fn has_room(outlook: Outlook, plan: Plan) -> Bool {
  every leg in plan.legs { is_free(outlook.vacancies, leg.object) }
}

// The plan could be begun now, and takes the activity on from the item, or else from its start.
spec fn is_open(outlook: Outlook, plan: Plan, activity: ActivityId, item: Item?) -> Bool {
  has_room(outlook, plan)
    and plan.activity == activity
    and plan.item == item
    and not plan.is_item_in_hand
    and plan.follows(outlook.apartment)
    and plan.stands_at(outlook.apartment, item?.progress else Progress {})
}

spec fn is_hosted(outlook: Outlook, plan: Plan) -> Bool {
  not plan.gathering.is_empty()
    and has_guests(plan, outlook.id, outlook.residents, outlook.apartment)
}

// A new plan has any guests that it needs, and there's a place for each of its people.
pub spec fn can_gather(outlook: Outlook, plan: Plan) -> Bool {
  has_guests(plan, outlook.id, outlook.residents, outlook.apartment)
    and outlook.vacancies.get(plan.last_leg().object) is some(vacancy)
    and vacancy.free >= plan.gathering.size
}

// The plan is the other one's work, by a route that's free.
spec fn is_open_route(outlook: Outlook, plan: Plan, other: Plan) -> Bool {
  has_room(outlook, plan) and plan.follows(outlook.apartment) and plan.has_same_work_as(other)
}

spec fn keeps_to(plan: Plan, pins: Map<Int, ObjectId>) -> Bool {
  every at, leg in plan.legs { pins.get(at) is none or pins.get(at) == leg.object }
}

// Every earlier pin is still in place.
spec fn includes(pins: Map<Int, ObjectId>, earlier: Map<Int, ObjectId>) -> Bool {
  every at: Int { earlier.get(at) is none or pins.get(at) == earlier.get(at) }
}

// An idle resident would take up any plan that beats their laziness. A busy one only takes up a
// different activity, for an urgent need that they haven't switched for yet, that wins by the
// margin.
spec fn would_take(
  outlook: Outlook,
  activity: ActivityId,
  reason: Reason,
  rival: Rival?,
  margin: u16,
) -> Bool {
  if reason.score <= outlook.personality.laziness { return false }
  current = rival else return true
  level = match reason.motive {
    :hunger => outlook.levels.hunger
    :tiredness => outlook.levels.tiredness
    :loneliness => outlook.levels.loneliness
    :tidiness => return false
  }

  activity != current.activity
    and level / parts_per_point >= outlook.personality.urgent_at
    and not outlook.switches.has(reason.motive)
    and reason.score >= current.score + max(Int(margin), 1)
}

// Returns the best of the plans that a resident would take up, given the one they may already have.
// A tie goes to an item that's lying around, and otherwise to the activity that was added first.
pub fn best_choice(
  outlook: Outlook,
  items: [Item],
  invitees: [Invitee],
  rival: Rival?,
  margin: u16,
) -> Choice? {
  claim if result is some(choice) { has_room(outlook, choice.plan) }
  claim if result is some(choice) { can_gather(outlook, choice.plan) }
  claim if result is some(choice) { choice.plan.starts_fairly(outlook.apartment, items) }
  claim if result is some(choice) { choice.reason == outlook.judge(choice.plan) }
  claim if result is some(choice) and rival is some(current) {
    choice.reason.score >= current.score + max(Int(margin), 1)
  }

  // Of the plans that were found, none that they'd take is passed over for a worse one, or for
  // none.
  claim if result is some(choice) {
    would_take(outlook, choice.plan.activity, choice.reason, rival, margin)
  }

  claim every plan in open_plans(outlook, items, invitees) {
    if outlook.judge(plan) returns reason
        and would_take(outlook, plan.activity, reason, rival, margin) {
      result is some(choice) and choice.reason.score >= reason.score
    }
  }

  var best: Choice? = none, score_to_beat = Int(outlook.personality.laziness)
  plans = open_plans(outlook, items, invitees)
  spec found = plans
  for done, plan in take plans {
    invariant score_to_beat == (best?.reason.score else Int(outlook.personality.laziness))
    invariant every earlier in found[..done] {
      if outlook.judge(earlier) returns reason {
        reason.score <= score_to_beat
          or not would_take(outlook, earlier.activity, reason, rival, margin)
      }
    }

    choice = Choice { reason: outlook.judge(plan), plan }
    if choice.reason.score <= score_to_beat { continue }
    if rival is some(current) and not displaces(outlook, choice, current, margin) { continue }

    score_to_beat = choice.reason.score
    best = choice
  }

  best
}

// The end of any activity is worth little, so the margin alone would leave no meal finished. The
// new plan also has to be a different activity, and for a need that's urgent. Each need only gets
// one switch, since two plans can each look better from the other.
fn displaces(outlook: Outlook, choice: Choice, current: Rival, margin: u16) -> Bool {
  claim if choice.reason.score > outlook.personality.laziness {
    result == would_take(outlook, choice.plan.activity, choice.reason, current, margin)
  }

  lead = choice.reason.score - current.score
  lead > 0
    and lead >= margin
    and choice.plan.activity != current.activity
    and outlook.personality.is_urgent(outlook.levels, choice.reason.motive)
    and not outlook.switches.has(choice.reason.motive)
}

// Returns a plan for each item and each activity that has somewhere free for all of its steps,
// leaving out those that couldn't be worth starting.
fn open_plans(outlook: Outlook, items: [Item], invitees: [Invitee]) -> List<Plan> {
  claim every plan in result { has_room(outlook, plan) }
  claim every plan in result { can_gather(outlook, plan) }
  claim every plan in result { plan.starts_fairly(outlook.apartment, items) }

  var plans = List<Plan>()
  is_tempting = outlook.apartment.activities.map(activity => {
    outlook.best_possible(activity) > outlook.personality.laziness
  })

  // In a pile of dishes, only the first could win, so the rest aren't planned.
  var seen = Set<(ActivityId, Progress, ObjectId)>()
  for item in items {
    if not is_tempting[item.activity] { continue }
    if not seen.add((item.activity, item.progress, item.at)) { continue }
    if best_plan(outlook, item.activity, item, invitees) is some(plan) { plans.push(plan) }
  }

  for id, activity in outlook.apartment.activities {
    if activity.is_chore or not is_tempting[id] { continue }
    if best_plan(outlook, id, none, invitees) is some(plan) { plans.push(plan) }
  }

  plans
}

fn best_plan(outlook: Outlook, activity: ActivityId, item: Item?, invitees: [Invitee]) -> Plan? {
  claim if result is some(plan) { is_open(outlook, plan, activity, item) }
  claim if result is some(plan) { can_gather(outlook, plan) }

  people = outlook.apartment.activities[activity].people
  if people <= 1 {
    return seek_company(outlook, try plan_for(outlook, activity, item), Map(), :kept)
  }

  if invitees.is_empty() { return none }
  best_venue(outlook, try plan_for(outlook, activity, item), invitees)
}

// Returns a host's plan, with its guests, at the object where it scores most. A tie goes to less
// walking, and then to the object that was added first.
fn best_venue(outlook: Outlook, work: Plan, invitees: [Invitee]) -> Plan? {
  proved require work.follows(outlook.apartment)
    and outlook.apartment.activities[work.activity].people > 1
  claim if result is some(plan) {
    is_open_route(outlook, plan, work) and can_gather(outlook, plan)
  }

  activity = outlook.apartment.activities[work.activity]
  var plans = List<Plan>()
  for object in outlook.apartment.objects_offering(activity.steps[work.last_leg().step].action) {
    invariant every plan in plans {
      is_open_route(outlook, plan, work) and can_gather(outlook, plan)
    }

    if outlook.vacancies[object].free < activity.people { continue }
    if host_at(outlook, work, object, invitees) is some(plan) { plans.push(plan) }
  }

  plans.min_by(plan => (-outlook.judge(plan).score, plan.walking(outlook.apartment, outlook.at)))
}

fn host_at(outlook: Outlook, work: Plan, object: ObjectId, invitees: [Invitee]) -> Plan? {
  proved require work.follows(outlook.apartment)
    and outlook.apartment.activities[work.activity].people > 1
  claim if result is some(plan) {
    is_open_route(outlook, plan, work)
      and plan.last_leg().object == object
      and is_hosted(outlook, plan)
  }

  var pins = Map<Int, ObjectId>()
  pins[work.legs.size - 1] = object

  // Nobody is keener for a longer wait, so no other route finds guests if the shortest doesn't.
  shortest = try with_guests(outlook, try by_shortest_route(outlook, work, pins), invitees)
  seek_company(outlook, shortest, pins, :picked_from(invitees))
}

// Returns a plan that's under way by the route that a new one would take, if that's less walking.
// A step that's being performed stays where it is, and so does a shared one.
pub fn detour(outlook: Outlook, plan: Plan, is_performing: Bool) -> Plan? {
  proved require plan.follows(outlook.apartment)
  claim if result is some(found) { is_open_route(outlook, found, plan) }
  claim if result is some(found) { found.has_same_meeting_as(plan) }
  claim if result is some(found) and is_performing { found.legs[0].object == plan.legs[0].object }

  var pins = Map<Int, ObjectId>()
  if is_performing { pins[0] = plan.legs[0].object }
  if not plan.gathering.is_empty() { pins[plan.legs.size - 1] = plan.last_leg().object }

  found = seek_company(outlook, try by_shortest_route(outlook, plan, pins), pins, :kept)
  walking = plan.walking(outlook.apartment, outlook.at)
  if found.walking(outlook.apartment, outlook.at) < walking { found } else { none }
}

// Company can be worth a longer route than the shortest, so each sociable step that isn't pinned is
// tried in turn at every other object, and settles where the plan scores most.
fn seek_company(
  outlook: Outlook,
  take shortest: Plan,
  take pins: Map<Int, ObjectId>,
  guests: Guests,
) -> Plan {
  proved require is_open_route(outlook, shortest, shortest) and keeps_to(shortest, pins)
  claim is_open_route(outlook, result, old shortest) and keeps_to(result, old pins)
  claim if guests is :kept { result.gathering == old shortest.gathering }
  claim if is_hosted(outlook, old shortest) { is_hosted(outlook, result) }

  var best = shortest
  if best.legs.all(leg => leg.company == 0) { return best }

  var score = outlook.judge(best).score
  for at in 0..best.legs.size {
    invariant keeps_to(best, old pins) and includes(pins, old pins)
    invariant is_open_route(outlook, best, old shortest)
    invariant if guests is :kept { best.gathering == old shortest.gathering }
    invariant if is_hosted(outlook, old shortest) { is_hosted(outlook, best) }

    if best.legs[at].company == 0 or pins.has(at) { continue }

    step = outlook.apartment.activities[best.activity].steps[best.legs[at].step]
    for object in outlook.apartment.objects_offering(step.action) {
      if object == best.legs[at].object { continue }
      pins[at] = object
      var plan = by_shortest_route(outlook, best, pins) else continue
      if guests is :picked_from(invitees) {
        plan = with_guests(outlook, plan, invitees) else continue
      }

      reason = outlook.judge(plan)
      if reason.score > score { (best, score) = (plan, reason.score) }
    }

    pins[at] = best.legs[at].object
  }

  best
}

// Returns the same plan, by the shortest free route that keeps to the pins.
fn by_shortest_route(outlook: Outlook, plan: Plan, pins: Map<Int, ObjectId>) -> Plan? {
  proved require plan.follows(outlook.apartment)
  claim if result is some(found) {
    is_open_route(outlook, found, plan)
      and keeps_to(found, pins)
      and found.gathering == plan.gathering
  }

  steps = outlook.apartment.activities[plan.activity].steps[plan.legs[0].step..]
  start = plan.pickup() else outlook.at
  route = try shortest_route(outlook.apartment, steps, start, outlook.vacancies, pins)
  Plan {
    ..plan,
    legs: List.filled_by(route.size, at => Leg { ..plan.legs[at], object: route[at] }),
  }
}

// Plans an activity from where an item has got to, or from the start if there's no item.
fn plan_for(outlook: Outlook, activity: ActivityId, take item: Item?) -> Plan? {
  claim if result is some(plan) {
    is_open(outlook, plan, activity, item) and plan.gathering.is_empty()
  }

  progress = item?.progress else Progress {}
  steps = outlook.apartment.activities[activity].steps[progress.step..]
  start = item?.at else outlook.at
  route = try shortest_route(outlook.apartment, steps, start, outlook.vacancies)

  var legs = List<Leg>()
  for at, step in steps {
    legs.push(Leg {
      step: progress.step + at,
      object: route[at],
      seconds_left: if at == 0 { step.seconds - progress.seconds_done } else { step.seconds },
      relief: step.relief,
      company: step.company,
    })
  }

  Plan { activity, legs, item }
}
