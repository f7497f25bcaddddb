// Chooses the object that each step of an activity is performed at.

import ./apartment { Apartment, ObjectId, Step }
import ./vacancies { Vacancy, is_free }

// Routes are compared by the company that they miss, and then by their seconds of walking.
data Cost { solitude: Int, walking: Int }

// An object where a step could be performed, and the least cost of that and the steps after it.
data Stop { object: ObjectId, cost: Cost }

// Returns an object for each step, or none if some step has nowhere free.
pub fn best_route(
  apartment: Apartment,
  steps: [Step],
  from: ObjectId,
  vacancies: [Vacancy],
) -> List<ObjectId>? {
  claim if result is some(route) {
    route.size == steps.size and every object in route { is_free(vacancies, object) }
  }

  claim if result is some(route) {
    every at, step in steps { apartment.offers(route[at], step.action) }
  }

  var stops = List<List<Stop>>()
  for done, step in steps {
    invariant stops.size == done and are_free(stops, vacancies)

    choices = stops_for(apartment, step, vacancies)
    if choices.is_empty() { return none }
    stops.push(choices)
  }

  // The nearest fridge may be far from every stove, so this works back from the last step.
  for next in reverse 1..stops.size {
    invariant stops.size == steps.size and are_free(stops, vacancies)
    invariant are_offered(stops, apartment, steps)

    stops[next - 1] = stops[next - 1].map(stop => {
      onward = cost_via(apartment, stop.object, best_stop(apartment, stop.object, stops[next]))
      Stop { ..stop, cost: Cost { ..onward, solitude: stop.cost.solitude + onward.solitude } }
    })
  }

  var route = List<ObjectId>(), at = from
  for choices in stops {
    at = best_stop(apartment, at, choices).object
    route.push(at)
  }

  route
}

spec fn are_free(stops: [List<Stop>], vacancies: [Vacancy]) -> Bool {
  every choices in stops {
    every stop in choices { is_free(vacancies, stop.object) }
  }
}

spec fn are_offered(stops: [List<Stop>], apartment: Apartment, steps: [Step]) -> Bool {
  stops.size <= steps.size and every at, choices in stops {
    every stop in choices { apartment.offers(stop.object, steps[at].action) }
  }
}

fn stops_for(apartment: Apartment, step: Step, vacancies: [Vacancy]) -> List<Stop> {
  claim every stop in result { is_free(vacancies, stop.object) }
  claim every stop in result { apartment.offers(stop.object, step.action) }

  free = apartment.objects_offering(step.action).filter(object => vacancies[object].has_room)
  free.map(object => {
    solitude = if step.company > 0 { vacancies[object].solitude() } else { 0 }
    Stop { object, cost: Cost { solitude, walking: 0 } }
  })
}

fn best_stop(apartment: Apartment, from: ObjectId, choices: [Stop]) -> Stop {
  claim choices.has(result)

  best = choices.min_by(stop => {
    cost = cost_via(apartment, from, stop)
    (cost.solitude, cost.walking)
  })

  best else panic("each step has a stop")
}

fn cost_via(apartment: Apartment, from: ObjectId, stop: Stop) -> Cost {
  Cost { ..stop.cost, walking: apartment.travel_seconds(from, stop.object) + stop.cost.walking }
}
