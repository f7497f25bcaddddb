// Chooses the object that each step of an activity is performed at.

import ./apartment { Apartment, ObjectId, Step }

// An object where a step could be performed, and the least walking that's left after it.
data Stop { object: ObjectId, onward: Int = 0 }

// Returns an object for each step, with the least walking in all. Returns none if some step has
// nowhere free. `has_room` says which objects have a place for this resident.
pub fn shortest_route(
  apartment: Apartment,
  steps: [Step],
  from: ObjectId,
  has_room: [Bool],
) -> List<ObjectId>? {
  var stops = List<List<Stop>>()
  for step in steps {
    free = apartment.objects_offering(step.action).filter(object => has_room[object])
    if free.is_empty() { return none }
    stops.push(free.map(object => Stop { object }))
  }

  // The nearest fridge may be far from every stove, so this works back from the last step.
  for next in reverse 1..stops.size {
    stops[next - 1] = stops[next - 1].map(stop => {
      best = best_stop(apartment, stop.object, stops[next])
      Stop { ..stop, onward: walking(apartment, stop.object, best) }
    })
  }

  var route = List<ObjectId>(), at = from
  for choices in stops {
    at = best_stop(apartment, at, choices).object
    route.push(at)
  }

  route
}

fn best_stop(apartment: Apartment, from: ObjectId, choices: [Stop]) -> Stop {
  choices.min_by(stop => walking(apartment, from, stop)) else panic("each step has a stop")
}

fn walking(apartment: Apartment, from: ObjectId, stop: Stop) -> Int {
  apartment.travel_seconds(from, stop.object) + stop.onward
}
