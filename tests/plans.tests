// Residents choose plans, carry them out and share the furniture.

import ../housemates { Newcomer }
import ../src/apartment { Activity, Object, Step }
import ../src/needs { Needs }
import ../src/scoring { Personality }
import ./flat {
  bed, dining_table, dinner, door, flat, fridge, move_in, sleep, steady, story, stove,
}

test "a hungry resident fetches, cooks and eats" {
  var home = flat()
  ann = move_in(edit home, Needs { hunger: 700, tiredness: 400 })
  expect story(home.advance(185), ann) == [
    "0 begin 0 for hunger",
    "0 walk to 1",
    "5 step 0 at 1 for 10",
    "15 walk to 2",
    "20 step 1 at 2 for 100",
    "120 walk to 3",
    "125 step 2 at 3 for 60",
    "185 finish",
  ]

  expect home.status(ann).needs == Needs { hunger: 100, tiredness: 400 }
  expect story(home.advance(1), ann) == ["185 begin 1 for tiredness", "185 walk to 4"]
}

test "only the seconds spent eating ease hunger" {
  var home = flat()
  ann = move_in(edit home, Needs { hunger: 700 })
  _ = home.advance(125)
  expect home.status(ann).needs.hunger == 700
  _ = home.advance(3)
  expect home.status(ann).needs.hunger == 670
}

test "a resident waits until a plan is worth the bother" {
  var home = flat()
  ann = move_in(edit home, Needs {}, Personality { ..steady, growth: Needs { tiredness: 1800 } })

  // Sleep first scores over 50 at 229 points of tiredness, and the next thought is at 460 seconds.
  expect story(home.advance(461), ann) == ["460 begin 1 for tiredness", "460 walk to 4"]
}

test "a plan reserves every step at once, and lets each go when it's done" {
  var home = flat()
  ann = move_in(edit home, Needs { hunger: 700 })
  _ = home.advance(14)
  expect home.status(ann).reservations == [fridge, stove, dining_table]
  _ = home.advance(1)
  expect home.status(ann).reservations == [stove, dining_table]
  _ = home.advance(170)
  expect home.status(ann).reservations == []
}

test "the hungrier resident gets the stove, and the other has it as soon as it's free" {
  var home = flat()
  ann = move_in(edit home, Needs { hunger: 600 })
  bo = move_in(edit home, Needs { hunger: 700 })
  events = home.advance(121)
  expect story(events, bo)[0] == "0 begin 0 for hunger"
  expect story(events, ann) == ["0 wait for 0", "120 begin 0 for hunger", "120 walk to 1"]
}

test "someone who loses the bed takes their second choice at once" {
  var home = flat()
  ann = move_in(edit home, Needs { tiredness: 700 })
  bo = move_in(edit home, Needs { tiredness: 700, hunger: 400 })
  _ = home.advance(1)
  expect home.status(ann).activity == sleep and home.status(bo).activity == dinner
}

test "two steps at one object take one place, with no walk between them" {
  var home = flat()
  phone = home.add_object(Object { name: "phone", places: 1, offers: ["dial", "talk"] }, [0; 5])
  talk = Step { action: "talk", seconds: 60, relief: Needs { loneliness: 36_000 } }
  _ = home.add_activity(Activity {
    name: "call",
    steps: [Step { action: "dial", seconds: 2 }, talk],
  })

  ann = move_in(edit home, Needs { loneliness: 700 })
  expect story(home.advance(1), ann)[1..] == ["0 walk to 5", "0 step 0 at 5 for 2"]
  expect home.status(ann).reservations == [phone]
  expect story(home.advance(2), ann) == ["2 step 1 at 5 for 60"]
}

test "an object with no places is never used" {
  var home = flat()
  _ = home.add_object(Object { name: "painting of a bed", places: 0, offers: ["sleep"] }, [0; 5])
  ann = move_in(edit home, Needs { tiredness: 700 })
  _ = home.advance(1)
  expect home.status(ann).reservations == [bed]
}

test "calls about residents are checked" {
  var home = flat()
  ann = Newcomer { name: "Ann", personality: steady, needs: Needs {}, at: door }
  expect home.add_resident(Newcomer { ..ann, at: 99 }) fails :unknown_object(99)
  expect home.add_resident(Newcomer { ..ann, needs: Needs { hunger: 1001 } }) fails :too_many_points
  expect home.status(0) fails :unknown_resident(0)
  expect home.add_resident(ann) == 0
  expect home.set_needs(-1, Needs {}) fails :unknown_resident(-1)
  expect home.set_needs(0, Needs { loneliness: 1001 }) fails :too_many_points
}
