// Residents of a shared apartment who look after themselves.

import ./src/apartment { Activity, ActivityId, Apartment, Object, ObjectId }
import ./src/problems { Problem }

// An apartment and everyone who lives in it.
pub type Home { apartment: Apartment }

export fn Home.new() -> Home { Home { apartment: Apartment.new() } }

// Adds an object. `travel` has the seconds that it takes to walk between this object and each
// earlier one, in the order of their ids.
export fn Home.add_object(edit self, object: Object, travel: [u32]) -> ObjectId fails Problem {
  @apartment.add_object(object, travel)
}

// Changes how long a walk takes, in one direction. A walk that's under way keeps its time.
export fn Home.set_travel(edit self, from: ObjectId, to: ObjectId, seconds: u32) fails Problem {
  @apartment.set_travel(from, to, seconds)
}

// Adds an activity, which residents can choose whenever the furniture offers all of its steps.
export fn Home.add_activity(edit self, activity: Activity) -> ActivityId fails Problem {
  @apartment.add_activity(activity)
}

// Says what was wrong with a call, in English.
export fn explain_problem(problem: Problem) -> Text { "{problem}" }
