// How each object looks to one resident, given what the others have reserved.

import ./apartment { Object }
import ./events { ResidentId }
import ./resident { Resident }

// The chance of having someone to talk to at an object, from best to worst.
pub type Company = expected | possible | impossible

pub data Vacancy { has_room: Bool, company: Company }

// Returns a vacancy for each object. A resident's own places count as free, since they'd give those
// up for a new plan.
pub fn vacancies_for(id: ResidentId, residents: [Resident], objects: [Object]) -> List<Vacancy> {
  var taken = List.filled(objects.size, 0), is_sociable = List.filled(objects.size, false)
  for other_id, other in residents {
    if other_id == id { continue }
    for object in other.reservations() { taken[object] += 1 }
    choice = other.choice else continue
    for leg in choice.plan.legs {
      if leg.company > 0 { is_sociable[leg.object] = true }
    }
  }

  List.filled_by(objects.size, object => {
    places = objects[object].places
    company: Company = if is_sociable[object] {
      :expected
    } else if places >= 2 and residents.size >= 2 {
      :possible
    } else {
      :impossible
    }

    Vacancy { has_room: taken[object] < places, company }
  })
}
