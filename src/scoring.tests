import ./apartment { Object, Step }
import ./items { Item, Progress }

// Two objects that are half an hour apart.
fn long_hall() -> Apartment {
  var apartment = Apartment.new()
  _ = apartment.add_object(Object { name: "near", places: 1, offers: [] }, [])
  _ = apartment.add_object(Object { name: "far", places: 1, offers: [] }, [1800])
  apartment
}

// Returns the outlook of someone at object 0, for judging plans that are for one.
fn alone(
  apartment: Apartment,
  personality: Personality,
  levels: Levels,
  vacancies: [Vacancy],
) -> Outlook {
  Outlook { apartment, personality, levels, at: 0, switches: [], vacancies, residents: [], id: 0 }
}

fn judge_legs(points: Needs, legs: [Leg], growth: Needs = Needs {}) -> Reason {
  apartment = long_hall()
  levels = Levels.from_points(points) else panic("the test's points are in range")
  personality = Personality { growth, laziness: 0, urgent_at: 0, tidiness: 0 }
  vacancies = List.filled(2, Vacancy { free: 1 })
  alone(apartment, personality, levels, vacancies).judge(Plan { activity: 0, legs })
}

fn an_hour_of(relief: Needs, object: ObjectId = 0) -> Leg {
  Leg { step: 0, object, seconds_left: 3600, relief }
}

const meal = an_hour_of(Needs { hunger: 400 })

test "the same meal is worth more to someone hungrier, and nothing to someone full" {
  expect judge_legs(Needs { hunger: 1000 }, [meal]) == Reason { motive: :hunger, score: 640 }
  expect judge_legs(Needs { hunger: 500 }, [meal]).score == 240
  expect judge_legs(Needs { hunger: 100 }, [meal]).score == 10
  expect judge_legs(Needs { tiredness: 1000 }, [meal]).score == 0
}

test "walking and cooking first make a meal worth less" {
  hungry = Needs { hunger: 500 }
  expect judge_legs(hungry, [an_hour_of(meal.relief, object: 1)]).score == 160
  expect judge_legs(hungry, [an_hour_of(Needs {}), meal]).score == 120
  expect judge_legs(hungry, [an_hour_of(Needs {}, object: 1), meal]).score == 80
}

test "a second helping only counts for the hunger that's left" {
  expect judge_legs(Needs { hunger: 500 }, [meal, meal]).score == 240 + 5
}

test "a step that only slows a need down isn't worth anything for it" {
  expect judge_legs(Needs { hunger: 1000 }, [meal], Needs { hunger: 400 }).score == 0
  expect judge_legs(Needs { hunger: 1000 }, [meal], Needs { hunger: 300 }).score == 190
}

test "the needs add up, and the one that gains most is the motive" {
  picnic = an_hour_of(Needs { hunger: 1000, loneliness: 1000 })
  expect judge_legs(Needs { hunger: 300, loneliness: 400 }, [picnic])
    == Reason { motive: :loneliness, score: 250 }
}

test "no plan beats its activity's best possible score" (
  efforts: List<(Needs, u16, u16)>,
  personality: Personality,
  levels: Levels,
  tidying: u16,
) {
  if efforts.is_empty() { return }
  var apartment = long_hall()
  steps = efforts.map(((relief, company, seconds)) => {
    Step { action: "", seconds: u32(seconds) + 1, relief, company }
  })

  activity = Activity { name: "", steps, tidying }
  id = apartment.add_activity(activity)
  legs = steps.map(step => {
    Leg {
      step: 0,
      object: 0,
      seconds_left: step.seconds,
      relief: step.relief,
      company: step.company,
    }
  })

  item = Item { id: 0, name: "", at: 0, activity: id, progress: Progress {} }
  vacancies = [Vacancy { free: 1, company: [Span { from: 0, until: 1 << 40 }] }]
  outlook = alone(apartment, personality, levels, vacancies)
  expect outlook.judge(Plan { activity: id, legs, item }).score <= outlook.best_possible(activity)
}
