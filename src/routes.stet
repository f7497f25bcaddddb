// Chooses the object that each step of an activity is performed at.

import ./apartment { Apartment, ObjectId, Step }
import ./vacancies { Vacancy, is_free }

// An object where a step could be performed, and the least walking that's left from there.
data Stop { object: ObjectId, walking: Int }

// Returns an object for each step, with the least walking in all, or none if some step has nowhere
// free. `pins` has the steps, by position, that have to be at one particular object.
pub fn shortest_route(
  apartment: Apartment,
  steps: [Step],
  from: ObjectId,
  vacancies: [Vacancy],
  pins: Map<Int, ObjectId> = Map(),
) -> List<ObjectId>? {
  claim if result is some(route) {
    route.size == steps.size and every object in route { is_free(vacancies, object) }
  }

  claim if result is some(route) {
    every at, step in steps { apartment.offers(route[at], step.action) }
  }

  claim if result is some(route) {
    every at, object in route { pins.get(at) is none or pins.get(at) == object }
  }

  var stops = List<List<Stop>>()
  for done, step in steps {
    invariant stops.size == done and are_free(stops, vacancies)

    choices = stops_for(apartment, step, vacancies, pins.get(done))
    if choices.is_empty() { return none }
    stops.push(choices)
  }

  // The nearest fridge may be far from every stove, so this works back from the last step.
  for next in reverse 1..stops.size {
    invariant stops.size == steps.size and are_free(stops, vacancies)
    invariant are_offered(stops, apartment, steps) and are_pinned(stops, pins)

    stops[next - 1] = stops[next - 1].map(stop => {
      onward = best_stop(apartment, stop.object, stops[next])
      Stop { ..stop, walking: walking_via(apartment, stop.object, onward) }
    })
  }

  var route = List<ObjectId>(), at = from
  for choices in stops {
    at = best_stop(apartment, at, choices).object
    route.push(at)
  }

  route
}

spec fn are_free(stops: [List<Stop>], vacancies: [Vacancy]) -> Bool {
  every choices in stops {
    every stop in choices { is_free(vacancies, stop.object) }
  }
}

spec fn are_offered(stops: [List<Stop>], apartment: Apartment, steps: [Step]) -> Bool {
  stops.size <= steps.size and every at, choices in stops {
    every stop in choices { apartment.offers(stop.object, steps[at].action) }
  }
}

spec fn are_pinned(stops: [List<Stop>], pins: Map<Int, ObjectId>) -> Bool {
  every at, choices in stops {
    every stop in choices { pins.get(at) is none or pins.get(at) == stop.object }
  }
}

fn stops_for(apartment: Apartment, step: Step, vacancies: [Vacancy], pin: ObjectId?) -> List<Stop> {
  claim every stop in result { is_free(vacancies, stop.object) }
  claim every stop in result { apartment.offers(stop.object, step.action) }
  claim every stop in result { pin is none or pin == stop.object }

  apartment.objects_offering(step.action)
    .filter(object => vacancies[object].free >= 1 and (pin is none or pin == object))
    .map(object => Stop { object, walking: 0 })
}

fn best_stop(apartment: Apartment, from: ObjectId, choices: [Stop]) -> Stop {
  claim choices.has(result)

  choices.min_by(stop => walking_via(apartment, from, stop)) else panic("each step has a stop")
}

fn walking_via(apartment: Apartment, from: ObjectId, stop: Stop) -> Int {
  apartment.travel_seconds(from, stop.object) + stop.walking
}
