// Residents choose plans, carry them out and share the furniture.

import ../housemates { Newcomer }
import ../src/apartment { Activity, Object, Step }
import ../src/needs { Needs }
import ../src/scoring { Personality }
import ./kit {
  ana, bed, ben, dining_table, dinner, door, eager, flat, fridge, move_in, sleep, story, stove,
}

test "a hungry resident fetches, cooks and eats" {
  var home = flat()
  move_in(edit home, Needs { hunger: 700, tiredness: 400 }, eager)
  expect story(home.advance(185), ana) == [
    "0 begin 0 for hunger",
    "0 walk to 1",
    "5 step 0 at 1 for 10",
    "15 walk to 2",
    "20 step 1 at 2 for 100",
    "120 walk to 3",
    "125 step 2 at 3 for 60",
    "185 finish",
  ]

  expect home.status(ana).needs == Needs { hunger: 100, tiredness: 400 }
  expect story(home.advance(1), ana) == ["185 begin 1 for tiredness", "185 walk to 4"]
}

test "only the seconds spent eating ease hunger" {
  var home = flat()
  move_in(edit home, Needs { hunger: 700 }, eager)
  _ = home.advance(125)
  expect home.status(ana).needs.hunger == 700
  _ = home.advance(3)
  expect home.status(ana).needs.hunger == 670
}

test "a resident waits until a plan is worth the bother" {
  var home = flat()
  move_in(edit home, Needs {}, Personality { ..eager, growth: Needs { tiredness: 1800 } })

  // Sleep first scores over 50 at 229 points of tiredness, and the next thought is at 460 seconds.
  expect story(home.advance(461), ana) == ["460 begin 1 for tiredness", "460 walk to 4"]
}

test "a plan reserves every step at once, and lets each go when it's done" {
  var home = flat()
  move_in(edit home, Needs { hunger: 700 }, eager)
  _ = home.advance(14)
  expect home.status(ana).reservations == [fridge, stove, dining_table]
  _ = home.advance(1)
  expect home.status(ana).reservations == [stove, dining_table]
  _ = home.advance(170)
  expect home.status(ana).reservations == []
}

test "the hungrier resident gets the stove, and the other has it as soon as it's free" {
  var home = flat()
  move_in(edit home, Needs { hunger: 600 }, eager)
  move_in(edit home, Needs { hunger: 700 }, eager)
  events = home.advance(121)
  expect story(events, ben)[0] == "0 begin 0 for hunger"
  expect story(events, ana) == ["0 wait for 0", "120 begin 0 for hunger", "120 walk to 1"]
}

test "someone who loses the bed takes their second choice at once" {
  var home = flat()
  move_in(edit home, Needs { tiredness: 700 }, eager)
  move_in(edit home, Needs { tiredness: 700, hunger: 400 }, eager)
  _ = home.advance(1)
  expect home.status(ana).activity == sleep and home.status(ben).activity == dinner
}

test "two steps at one object take one place, with no walk between them" {
  var home = flat()
  phone = home.add_object(Object { name: "phone", places: 1, offers: ["dial", "talk"] }, [0; 5])
  talk = Step { action: "talk", seconds: 60, relief: Needs { loneliness: 36_000 } }
  _ = home.add_activity(Activity {
    name: "call",
    steps: [Step { action: "dial", seconds: 2 }, talk],
  })

  move_in(edit home, Needs { loneliness: 700 }, eager)
  expect story(home.advance(1), ana)[1..] == ["0 walk to 5", "0 step 0 at 5 for 2"]
  expect home.status(ana).reservations == [phone]
  expect story(home.advance(2), ana) == ["2 step 1 at 5 for 60"]
}

test "an object with no places is never used" {
  var home = flat()
  _ = home.add_object(Object { name: "painting of a bed", places: 0, offers: ["sleep"] }, [0; 5])
  move_in(edit home, Needs { tiredness: 700 }, eager)
  _ = home.advance(1)
  expect home.status(ana).reservations == [bed]
}

test "calls about residents are checked" {
  var home = flat()
  newcomer = Newcomer { name: "Ana", personality: eager, needs: Needs {}, at: door }
  expect home.add_resident(Newcomer { ..newcomer, at: 99 }) fails :unknown_object(99)
  expect home.add_resident(Newcomer {
    ..newcomer,
    needs: Needs { hunger: 1001 },
  }) fails :too_many_points

  expect home.status(0) fails :unknown_resident(0)
  expect home.add_resident(newcomer) == 0
  expect home.set_needs(-1, Needs {}) fails :unknown_resident(-1)
  expect home.set_needs(0, Needs { loneliness: 1001 }) fails :too_many_points
}
