// How each object looks to one resident, given the others' plans.

import ./apartment { Apartment, ObjectId }
import ./events { ResidentId }
import ./plans { Plan, Span }
import ./resident { Resident }

pub data Vacancy {
  // The places that the others have left.
  free: Int,
  // Each time that one of the others plans to be sociable here, in the order that they start. An
  // object that's too small for two has no company, and no visitors.
  company: List<Span> = [],
  // When someone else could first decide to come over. Someone who's let down expects nobody to.
  visitors_from: Int? = none,
  // Until then, the places that the others hold would leave none for a visitor.
  crowded_until: Int = 0,
}

pub spec fn Vacancy.is_solitary(self) -> Bool { @company.is_empty() and @visitors_from is none }

// Returns the seconds of company to count on during a stay. A visit that's only hoped for counts
// for a quarter, since otherwise nobody would ever be the first to sit down.
pub fn Vacancy.likely_company(self, stay: Span) -> Int {
  claim if @visitors_from is none { result == @planned_company(stay) }
  claim if @is_solitary() { result == 0 }

  visitors_from = @visitors_from else return @planned_company(stay)
  open = Span { ..stay, from: max(max(stay.from, @crowded_until), visitors_from) }
  hoped_for = open.overlap(stay) - @planned_company(open)
  @planned_company(stay) + hoped_for / 4
}

// Returns the seconds of a stay in which anyone else plans to be sociable here.
fn Vacancy.planned_company(self, stay: Span) -> Int {
  var seconds = 0, uncounted = stay
  for visit in @company {
    seconds += visit.overlap(uncounted)
    uncounted.from = max(uncounted.from, visit.until)
  }

  seconds
}

pub spec fn is_free(vacancies: [Vacancy], object: ObjectId) -> Bool {
  0 <= object < vacancies.size and vacancies[object].free >= 1
}

pub spec fn holders(residents: [Resident], object: ObjectId) -> Int {
  residents.count(resident => resident.reserves(object))
}

// Returns a vacancy for each object. A resident's own places count as free, since they'd give those
// up for a new plan.
pub fn vacancies_for(id: ResidentId, residents: [Resident], apartment: Apartment) -> List<Vacancy> {
  require 0 <= id < residents.size
  claim result.size == apartment.objects.size
  claim every object in 0..apartment.objects.size {
    others = holders(residents, object) - Int(residents[id].reserves(object))
    result[object].free == apartment.objects[object].places - others
  }

  claim every object, vacancy in result { apartment.places(object) >= 2 or vacancy.is_solitary() }
  claim if residents[id].is_let_down {
    every vacancy in result { vacancy.visitors_from is none }
  }

  objects = apartment.objects
  var taken = List.filled(objects.size, 0), first_freed = List<Int?>.filled(objects.size, none)
  var company = List.filled(objects.size, List<Span>()), first_free: Int? = none
  for other_id, other in residents {
    invariant every object in 0..objects.size {
      own = Int(id < other_id and residents[id].reserves(object))
      taken[object] == holders(residents[..other_id], object) - own
    }

    if other_id == id { continue }
    tally(other.reservations(), edit taken)
    stays = stays_of(other_id, residents, apartment)

    // A new plan would break up their own gathering, and take its company with it.
    if not residents[id].gathering().has(other_id) { note_company(other, stays, edit company) }
    note_departures(other, stays, edit first_freed)
    busy = stays.last()?.until else 0
    first_free = min(first_free else busy, busy)
  }

  is_hopeful = not residents[id].is_let_down
  List.filled_by(objects.size, object => {
    free = objects[object].places - taken[object]
    if objects[object].places < 2 { return Vacancy { free } }
    Vacancy {
      free,
      company: company[object].sorted_by(visit => visit.from),
      visitors_from: if is_hopeful { first_free } else { none },
      crowded_until: if free >= 2 { 0 } else { first_freed[object] else 0 },
    }
  })
}

// Returns the seconds until everyone in a plan's gathering but this resident is ready for its
// shared step, or 0 if it has none.
pub fn others_ready(
  id: ResidentId,
  plan: Plan,
  residents: [Resident],
  apartment: Apartment,
) -> Int {
  var latest = 0
  for other in plan.gathering {
    if other == id { continue }
    latest = max(latest, residents[other].ready_in(plan.last_leg().object, apartment))
  }

  latest
}

// Returns when a resident will perform each leg of their plan, if everyone keeps to theirs.
fn stays_of(id: ResidentId, residents: [Resident], apartment: Apartment) -> List<Span> {
  resident = residents[id]
  choice = resident.choice() else return []

  // They'll perform none of a plan that's off, and give it up as they arrive.
  if resident.left_by() is not none {
    return choice.plan.legs.map(_ => Span {
      from: resident.walk_left(),
      until: resident.walk_left(),
    })
  }

  ready = others_ready(id, choice.plan, residents, apartment)
  choice.plan.stays(apartment, resident.at, ready, delay: resident.walk_left())
}

fn tally(objects: [ObjectId], edit counts: [Int]) {
  claim every object in 0..counts.size {
    counts[object] == old counts[object] + objects.count(each => each == object)
  }

  for reserved in objects { counts[reserved] += 1 }
}

// Adds a resident's sociable steps to the visits at each object.
fn note_company(resident: Resident, stays: [Span], edit company: [List<Span>]) {
  choice = resident.choice() else return
  for at, leg in choice.plan.legs {
    if leg.company > 0 { company[leg.object].push(stays[at]) }
  }
}

// Keeps the soonest that anyone gives up their place at each object.
fn note_departures(resident: Resident, stays: [Span], edit first_freed: [Int?]) {
  choice = resident.choice() else return
  for at, leg in choice.plan.legs {
    if choice.plan.legs[at + 1..].any(later => later.object == leg.object) { continue }
    first_freed[leg.object] = min(first_freed[leg.object] else stays[at].until, stays[at].until)
  }
}
