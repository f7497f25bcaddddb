// Residents choose plans, carry them out and share the furniture.

import ../housemates { Newcomer }
import ../src/apartment { Activity, Object, Step }
import ../src/needs { Needs }
import ../src/scoring { Personality }
import ./kit {
  ana, bed, ben, dining_table, dinner, door, eager, flat, fridge, move_in, sleep, stove, until,
}

test "a hungry resident fetches, cooks and eats" {
  var home = flat()
  move_in(edit home, Needs { hunger: 700, tiredness: 400 }, eager)
  expect until(edit home, 185, of: ana) == [
    "0 Ana begins dinner (hunger, 463)",
    "0 Ana walks to the fridge",
    "5 Ana starts to fetch at the fridge for 10 s",
    "15 Ana walks to the stove",
    "20 Ana starts to cook at the stove for 100 s",
    "120 Ana walks to the table",
    "125 Ana starts to eat at the table for 60 s",
    "185 Ana finishes dinner",
  ]

  expect home.status(ana).needs == Needs { hunger: 100, tiredness: 400 }
  expect until(edit home, 186, of: ana)
    == ["185 Ana begins sleep (tiredness, 159)", "185 Ana walks to the bed"]
}

test "only the seconds spent eating ease hunger" {
  var home = flat()
  move_in(edit home, Needs { hunger: 700 }, eager)
  _ = home.advance(125)
  expect home.status(ana).needs.hunger == 700
  _ = home.advance(3)
  expect home.status(ana).needs.hunger == 670
}

test "a resident waits until a plan is worth the bother" {
  var home = flat()
  move_in(edit home, Needs {}, Personality { ..eager, growth: Needs { tiredness: 1800 } })

  // Sleep first scores over 50 at 229 points of tiredness, and the next thought is at 460 seconds.
  expect until(edit home, 461, of: ana)
    == ["460 Ana begins sleep (tiredness, 51)", "460 Ana walks to the bed"]
}

test "a plan reserves every step at once, and lets each go when it's done" {
  var home = flat()
  move_in(edit home, Needs { hunger: 700 }, eager)
  _ = home.advance(14)
  expect home.status(ana).reservations == [fridge, stove, dining_table]
  _ = home.advance(1)
  expect home.status(ana).reservations == [stove, dining_table]
  _ = home.advance(170)
  expect home.status(ana).reservations == []
}

test "the hungrier resident gets the stove, and the other has it as soon as it's free" {
  var home = flat()
  move_in(edit home, Needs { hunger: 600 }, eager)
  move_in(edit home, Needs { hunger: 700 }, eager)
  lines = until(edit home, 121)
  expect lines[0] == "0 Ben begins dinner (hunger, 463)"
  expect lines.filter(line => line.contains("Ana")) == [
    "0 Ana is waiting for a turn at dinner (hunger, 347)",
    "120 Ana begins dinner (hunger, 347)",
    "120 Ana walks to the fridge",
  ]
}

test "someone who loses the bed takes their second choice at once" {
  var home = flat()
  move_in(edit home, Needs { tiredness: 700 }, eager)
  move_in(edit home, Needs { tiredness: 700, hunger: 400 }, eager)
  _ = home.advance(1)
  expect home.status(ana).activity == sleep and home.status(ben).activity == dinner
}

test "two steps at one object take one place, with no walk between them" {
  var home = flat()
  phone = home.add_object(Object { name: "phone", places: 1, offers: ["dial", "talk"] }, [0; 5])
  talk = Step { action: "talk", seconds: 60, relief: Needs { loneliness: 36_000 } }
  _ = home.add_activity(Activity {
    name: "call",
    steps: [Step { action: "dial", seconds: 2 }, talk],
  })

  move_in(edit home, Needs { loneliness: 700 }, eager)
  expect until(edit home, 1, of: ana)[1..]
    == ["0 Ana walks to the phone", "0 Ana starts to dial at the phone for 2 s"]
  expect home.status(ana).reservations == [phone]
  expect until(edit home, 3, of: ana) == ["2 Ana starts to talk at the phone for 60 s"]
}

test "an object with no places is never used" {
  var home = flat()
  _ = home.add_object(Object { name: "painting of a bed", places: 0, offers: ["sleep"] }, [0; 5])
  move_in(edit home, Needs { tiredness: 700 }, eager)
  _ = home.advance(1)
  expect home.status(ana).reservations == [bed]
}

test "calls about residents are checked" {
  var home = flat()
  newcomer = Newcomer { name: "Ana", personality: eager, needs: Needs {}, at: door }
  expect home.add_resident(Newcomer { ..newcomer, at: 99 }) fails :unknown_object(99)
  expect home.add_resident(Newcomer {
    ..newcomer,
    needs: Needs { hunger: 1001 },
  }) fails :too_many_points

  expect home.status(0) fails :unknown_resident(0)
  expect home.add_resident(newcomer) == 0
  expect home.set_needs(-1, Needs {}) fails :unknown_resident(-1)
  expect home.set_needs(0, Needs { loneliness: 1001 }) fails :too_many_points
}
