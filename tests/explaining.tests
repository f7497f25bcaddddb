// What the game is told about why.

import ../src/events { Event, Task, Walk }
import ../src/needs { Needs }
import ./kit { ana, ben, eager, flat, move_in, until }

test "each kind of event is put into words" {
  var home = flat()
  move_in(edit home, Needs { hunger: 700 }, eager)
  move_in(edit home, Needs { hunger: 600 }, eager)
  var events = home.advance(50)
  home.set_needs(ana, Needs { tiredness: 800 })
  events.append(home.advance(150))

  lines = events.map(event => home.explain(event))
  for line in [
    "Ana begins dinner (hunger, 463)",
    "Ben is waiting for a turn at dinner (hunger, 347)",
    "Ana walks to the fridge",
    "Ana starts to cook at the stove",
    "Ana leaves the half-cooked meal at the stove",
    "Ana abandons dinner (now 0) for sleep (tiredness, 639)",
    "Ben picks up the half-cooked meal",
    "Ben is done with the half-cooked meal",
    "Ben finishes dinner",
  ] {
    expect lines.has(line)
  }
}

test "a wait is reported again only after it has ended" {
  var home = flat()
  move_in(edit home, Needs { tiredness: 700 }, eager)
  move_in(edit home, Needs { tiredness: 600 }, eager)
  expect until(edit home, 100, of: ben) == ["0 Ben is waiting for a turn at sleep (tiredness, 359)"]
  home.set_needs(ben, Needs {})
  expect until(edit home, 200, of: ben) == []
  home.set_needs(ben, Needs { tiredness: 600 })
  expect until(edit home, 300, of: ben)
    == ["200 Ben is waiting for a turn at sleep (tiredness, 359)"]
}

test "an event that didn't come from this home is refused" {
  var home = flat()
  move_in(edit home, Needs { hunger: 700 }, eager)
  event = home.advance(1)[0]
  expect home.explain(Event { ..event, resident: 1 }) fails :unknown_resident(1)
  expect home.explain(Event { ..event, activity: 2 }) fails :unknown_activity(2)

  walk = Walk { from: 0, to: -1, seconds: 1 }
  expect home.explain(Event { ..event, action: :walk(walk) }) fails :unknown_object(-1)
  task = Task { step: 3, object: 0, seconds: 1 }
  expect home.explain(Event { ..event, action: :perform(task) }) fails :unknown_step(3)
  expect home.explain(Event { ..event, action: :invite(-1) }) fails :unknown_resident(-1)
  expect home.explain(Event { ..event, action: :call_off(1) }) fails :unknown_resident(1)
}
