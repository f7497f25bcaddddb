fn three_rooms() -> Apartment {
  var apartment = Apartment.new()
  _ = apartment.add_object(Object { name: "bed", places: 1, offers: ["sleep", "sleep"] }, [])
  _ = apartment.add_object(Object { name: "stove", places: 1, offers: ["cook"] }, [7])
  _ = apartment.add_object(Object { name: "sofa", places: 2, offers: ["chat", "sleep"] }, [3, 5])
  apartment
}

test "travel takes as long both ways, until one way is changed" {
  var apartment = three_rooms()
  expect apartment.travel_seconds(1, 2) == 5 and apartment.travel_seconds(2, 1) == 5
  apartment.set_travel(1, 2, 9)
  expect apartment.travel_seconds(1, 2) == 9 and apartment.travel_seconds(2, 1) == 5
  apartment.set_travel(1, 1, 9)
  expect apartment.travel_seconds(1, 1) == 0
}

test "an action is found at each object that offers it, once" {
  apartment = three_rooms()
  expect apartment.objects_offering("sleep") == [0, 2]
  expect apartment.objects_offering("swim").is_empty()
}

test "bad furniture and activities are refused, and change nothing" {
  var apartment = three_rooms()
  sink = Object { name: "sink", places: 1, offers: ["wash"] }
  expect apartment.add_object(sink, [1, 2]) fails :wrong_travel_count(3)
  expect apartment.set_travel(-1, 0, 1) fails :unknown_object(-1)
  expect apartment.set_travel(0, 3, 1) fails :unknown_object(3)
  expect apartment.add_activity(Activity { name: "nothing", steps: [] }) fails :no_steps

  steps: List<Step> = [Step { action: "cook", seconds: 1 }, Step { action: "eat", seconds: 0 }]
  expect apartment.add_activity(Activity { name: "gulp", steps }) fails :step_takes_no_time(1)

  messy = Activity { name: "fry", steps: steps[..1], leaves: Mess { name: "pan", chore: 0 } }
  expect apartment.add_activity(messy) fails :unknown_activity(0)

  for_nobody = Activity { name: "haunt", steps: steps[..1], people: 0 }
  expect apartment.add_activity(for_nobody) fails :no_people
  chore_for_two = Activity { name: "scour", steps: steps[..1], is_chore: true, people: 2 }
  expect apartment.add_activity(chore_for_two) fails :shared_chore
  expect apartment == three_rooms()
}
