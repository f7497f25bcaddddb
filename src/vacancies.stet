// How each object looks to one resident, given the others' plans.

import ./apartment { Object, ObjectId }
import ./events { ResidentId }
import ./resident { Resident }

// A stretch of time, in seconds from now.
pub data Span { from: Int, until: Int }

pub data Vacancy {
  has_room: Bool,
  // From when the first of the others plans to be sociable here, until the last has finished.
  company: Span? = none,
  // When someone else could first decide to come over, if there's a place for them.
  visitors_from: Int? = none,
}

pub fn Span.overlap(self, other: Span) -> Int {
  max(min(@until, other.until) - max(@from, other.from), 0)
}

// Returns the seconds of company to count on during a stay. A visit that's only hoped for counts
// for a quarter, since otherwise nobody would ever be the first to sit down.
pub fn Vacancy.likely_company(self, stay: Span) -> Int {
  planned = @company.map(span => span.overlap(stay)) else 0
  open_to_visits = @visitors_from.map(from => Span { ..stay, from }.overlap(stay)) else 0
  planned + max(open_to_visits - planned, 0) / 4
}

// Ranks objects for a sociable step: 0 if company is planned, 1 if it could come, and otherwise 2.
pub fn Vacancy.solitude(self) -> Int {
  if @company is not none { 0 } else if @visitors_from is not none { 1 } else { 2 }
}

pub spec fn is_free(vacancies: [Vacancy], object: ObjectId) -> Bool {
  0 <= object < vacancies.size and vacancies[object].has_room
}

pub spec fn holders(residents: [Resident], object: ObjectId) -> Int {
  residents.count(resident => resident.reserves(object))
}

// Returns a vacancy for each object. A resident's own places count as free, since they'd give those
// up for a new plan.
pub fn vacancies_for(id: ResidentId, residents: [Resident], objects: [Object]) -> List<Vacancy> {
  require 0 <= id < residents.size
  claim result.size == objects.size
  claim every object in 0..objects.size {
    others = holders(residents, object) - Int(residents[id].reserves(object))
    result[object].has_room == (others < objects[object].places)
  }

  var taken = List.filled(objects.size, 0)
  var company = List<Span?>.filled(objects.size, none), first_free: Int? = none
  for other_id, other in residents {
    invariant every object in 0..objects.size {
      own = Int(id < other_id and residents[id].reserves(object))
      taken[object] == holders(residents[..other_id], object) - own
    }

    if other_id == id { continue }
    tally(other.reservations(), edit taken)
    busy = note_company(other, edit company)
    first_free = min(first_free else busy, busy)
  }

  List.filled_by(objects.size, object => Vacancy {
    has_room: taken[object] < objects[object].places,
    company: company[object],
    visitors_from: if objects[object].places >= 2 { first_free } else { none },
  })
}

fn tally(objects: [ObjectId], edit counts: [Int]) {
  claim every object in 0..counts.size {
    counts[object] == old counts[object] + objects.count(each => each == object)
  }

  for reserved in objects { counts[reserved] += 1 }
}

// Adds a resident's sociable steps to each object's span, and returns the seconds until their plan
// ends. These are estimates, which leave out walking.
fn note_company(resident: Resident, edit company: List<Span?>) -> Int {
  choice = resident.choice else return 0
  var time = 0
  for leg in choice.plan.legs {
    stay = Span { from: time, until: time + leg.seconds_left }
    if leg.company > 0 {
      known = company[leg.object] else stay
      company[leg.object] = Span {
        from: min(known.from, stay.from),
        until: max(known.until, stay.until),
      }
    }

    time = stay.until
  }

  time
}
