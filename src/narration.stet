// Puts events into English.

import ./apartment { ActivityId, Apartment, ObjectId }
import ./events { Event, ResidentId }
import ./problems { Problem }
import ./resident { Resident }
import ./scoring { Reason }

// Returns the rest of a sentence that begins with the resident's name. The game passes the event
// in, so its ids are checked.
pub fn narrate(event: Event, apartment: Apartment, residents: [Resident]) -> Text {
  activity = activity_name(apartment, event.activity)
  match event.action {
    :begin => "begins {activity} {why(event.reason)}"
    :walk(walk) => "walks to the {object_name(apartment, walk.to)}"
    :pick_up(item) => "picks up the {item.name}"
    :put_down(item) => "leaves the {item.name} at the {object_name(apartment, item.at)}"
    :use_up(item) => "is done with the {item.name}"
    :perform(task) => {
      steps = apartment.activities[event.activity].steps
      step = steps.get(task.step) else fail Problem.unknown_step(task.step)
      "starts to {step.action} at the {object_name(apartment, task.object)}"
    }
    :finish => "finishes {activity}"
    :abandon(switch) => {
      winner = "{activity_name(apartment, switch.to)} {why(switch.reason)}"
      "abandons {activity} (now {switch.beaten_score}) for {winner}"
    }
    :wait => "is waiting for a turn at {activity} {why(event.reason)}"
    :invite(guest) => "invites {resident_name(residents, guest)} to {activity}"
    :wait_for_others => "is waiting for the others to join {activity}"
    :call_off(leaver) => "calls off {activity}, since {resident_name(residents, leaver)} has left"
  }
}

fn why(reason: Reason) -> Text { "({reason.motive}, {reason.score})" }

fn activity_name(apartment: Apartment, id: ActivityId) -> Str {
  apartment.check_activity(id)
  apartment.activities[id].name
}

fn object_name(apartment: Apartment, id: ObjectId) -> Str {
  apartment.check_object(id)
  apartment.objects[id].name
}

fn resident_name(residents: [Resident], id: ResidentId) -> Str {
  if not 0 <= id < residents.size { fail Problem.unknown_resident(id) }
  residents[id].name
}
