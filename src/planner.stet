// Finds the plans that are open to a resident, and picks one.

import ./apartment { ActivityId }
import ./plans { Leg, Plan }
import ./resident { Choice }
import ./routes { shortest_route }
import ./scoring { Outlook }

// Returns the best plan, if it's worth starting. A tie goes to the activity that was added first.
pub fn best_choice(outlook: Outlook, has_room: [Bool]) -> Choice? {
  var best: Choice? = none, score_to_beat = Int(outlook.personality.laziness)
  for activity in 0..outlook.apartment.activities.size {
    plan = plan_for(outlook, activity, has_room) else continue
    reason = outlook.judge(plan)
    if reason.score > score_to_beat {
      score_to_beat = reason.score
      best = Choice { plan, reason }
    }
  }

  best
}

fn plan_for(outlook: Outlook, activity: ActivityId, has_room: [Bool]) -> Plan? {
  steps = outlook.apartment.activities[activity].steps
  route = try shortest_route(outlook.apartment, steps, outlook.at, has_room)

  var legs = List<Leg>()
  for at, step in steps {
    legs.push(Leg { step: at, object: route[at], seconds_left: step.seconds, relief: step.relief })
  }

  Plan { activity, legs }
}
