import ./apartment { Object }

const fetch_and_cook: List<Step> = [
  Step { action: "fetch", seconds: 1 },
  Step { action: "cook", seconds: 1 },
]

fn free(has_room: [Bool]) -> List<Vacancy> {
  has_room.map(is_free => Vacancy { free: Int(is_free) })
}

// The door is 0. The near fridge is 1, but the far one, 2, is beside the stove, 3.
fn two_fridges() -> Apartment {
  var apartment = Apartment.new()
  _ = apartment.add_object(Object { name: "door", places: 0, offers: [] }, [])
  _ = apartment.add_object(Object { name: "near", places: 1, offers: ["fetch"] }, [1])
  _ = apartment.add_object(Object { name: "far", places: 1, offers: ["fetch"] }, [5, 6])
  _ = apartment.add_object(Object { name: "stove", places: 1, offers: ["cook"] }, [6, 7, 1])
  apartment
}

test "a route is the shortest overall, and not the nearest at each step" {
  expect shortest_route(two_fridges(), fetch_and_cook, 0, free([true; 4])) == [2, 3]
}

test "a route goes around what's taken, unless there's no other" {
  expect shortest_route(two_fridges(), fetch_and_cook, 0, free([true, true, false, true])) == [1, 3]
  expect shortest_route(two_fridges(), fetch_and_cook, 0, free([true, true, true, false])) is none
}

test "no route is shorter" (travel: [[u8; 6]; 6], has_room: [Bool; 4]) {
  // Objects 0 to 3 are stoves, and 4 and 5 are fridges.
  var apartment = Apartment.new()
  for id in 0..6 {
    object = Object { name: "{id}", places: 1, offers: [if id < 4 { "cook" } else { "fetch" }] }
    _ = apartment.add_object(object, List.filled(id, u32(0)))
  }

  for from in 0..6 {
    for to in 0..6 { apartment.set_travel(from, to, travel[from][to]) }
  }

  steps = fetch_and_cook + fetch_and_cook

  var lengths = List<Int>()
  for code in 0..64 {
    route = [4 + code % 2, code / 2 % 4, 4 + code / 8 % 2, code / 16]
    if has_room[route[1]] and has_room[route[3]] { lengths.push(length(apartment, route)) }
  }

  found = shortest_route(apartment, steps, 0, free(copy has_room[..] + [true, true]))
  expect found.map(route => length(apartment, route)) == lengths.min()
}

fn length(apartment: Apartment, route: [ObjectId]) -> Int {
  var total = 0, at = 0
  for object in route {
    total += apartment.travel_seconds(at, object)
    at = object
  }

  total
}
