import random
import ./apartment { Activity, Object, Step }
import ./events { Journal }
import ./items { Clutter, Item, Progress }
import ./needs { Levels, Needs }
import ./plans { Leg, Plan }
import ./resident { Choice }
import ./scoring { Personality, Reason }

const stay = Span { from: 100, until: 500 }

test "planned company counts in full, but only while it overlaps the stay" {
  vacancy = Vacancy { free: 1, company: [Span { from: 0, until: 160 }] }
  expect vacancy.likely_company(stay) == 60
  expect vacancy.likely_company(Span { from: 200, until: 300 }) == 0
}

test "the rest of a stay counts for a quarter, from when someone could come" {
  expect Vacancy { free: 1, visitors_from: 0 }.likely_company(stay) == 100
  expect Vacancy { free: 1, visitors_from: 300 }.likely_company(stay) == 50
  expect Vacancy { free: 1, visitors_from: 900 }.likely_company(stay) == 0

  both = Vacancy { free: 1, company: [Span { from: 0, until: 300 }], visitors_from: 0 }
  expect both.likely_company(stay) == 200 + 50
}

test "company that's planned takes nothing off the hope of more afterwards" {
  vacancy = Vacancy { free: 1, company: [Span { from: 0, until: 300 }], visitors_from: 300 }
  expect vacancy.likely_company(stay) == 200 + 50
}

// Three objects, and residents who see their plans through and then stay idle.
data Rehearsal { apartment: Apartment, residents: List<Resident> }

fn some_plan(edit rng: random.Rng) -> Plan {
  legs = List.filled_by(1 + rng.below(3), step => Leg {
    step,
    object: rng.below(3),
    seconds_left: u32(1 + rng.below(15)),
    relief: Needs {},
    company: u16(rng.below(2)),
  })

  item = Item { id: 0, name: "", at: rng.below(3), activity: 0, progress: Progress {} }
  Plan { activity: 0, legs, item: if rng.below(2) == 0 { item } else { none } }
}

// Resident 0 has no plan, and is the one who's looking.
fn some_rehearsal(edit rng: random.Rng) -> Rehearsal {
  var apartment = Apartment.new()
  for id in 0..3 {
    object = Object { name: "", places: u16(1 + rng.below(4)), offers: [] }
    _ = apartment.add_object(object, List.filled_by(id, _ => u32(rng.below(15))))
  }

  apartment.set_travel(rng.below(3), rng.below(3), u32(rng.below(15)))
  _ = apartment.add_activity(Activity { name: "", steps: [Step { action: "", seconds: 1 }] })

  personality = Personality { growth: Needs {}, laziness: 0, urgent_at: 0, tidiness: 0 }
  levels = Levels { hunger: 0, tiredness: 0, loneliness: 0 }
  var residents = List<Resident>(), clutter = Clutter.new(), journal = Journal { now: 0 }
  for id in 0..1 + rng.below(5) {
    residents.push(Resident.new(id, "", personality, levels, rng.below(3)))
    choice = Choice { plan: some_plan(edit rng), reason: Reason { motive: :hunger, score: 1 } }
    if id > 0 { residents[id].begin(choice, edit clutter, edit journal) }
  }

  Rehearsal { apartment, residents }
}

// Returns the others as they were during that second.
fn Rehearsal.pass_second(edit self) -> List<Resident> {
  var clutter = Clutter.new(), journal = Journal { now: 0 }
  for edit resident in @residents { resident.set_out(@apartment, edit journal) }
  during = copy @residents[1..]
  for edit resident in @residents {
    _ = resident.live_second(false, @apartment, edit clutter, edit journal)
  }

  during
}

test "the company that's counted on is what comes if nobody changes their plan" (seed: u32) {
  var rng = random.new(seed)
  var rehearsal = some_rehearsal(edit rng)
  for _ in 0..rng.below(30) { _ = rehearsal.pass_second() }

  vacancies = vacancies_for(0, rehearsal.residents, rehearsal.apartment)
  future = List.filled_by(100, _ => rehearsal.pass_second())
  for object, vacancy in vacancies {
    if vacancy.free < 1 { continue }

    places = rehearsal.apartment.objects[object].places
    from = rng.below(40)
    until = from + rng.below(60)
    var planned = 0, hoped_for = 0
    for others in future[from..until] {
      has_room_for_two = others.count(other => other.reserves(object)) + 2 <= places
      if others.any(other => other.socializing_at() == object) {
        planned += 1
      } else if has_room_for_two and others.any(other => other.choice() is none) {
        hoped_for += 1
      }
    }

    expect vacancy.likely_company(Span { from, until }) == planned + hoped_for / 4
  }
}
