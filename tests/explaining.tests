// What the game is told about why.

import ../src/events { Event, Task, Walk }
import ../src/needs { Needs }
import ./flat { flat, move_in, story }

test "each kind of event is put into words" {
  var home = flat()
  ann = move_in(edit home, Needs { hunger: 700 })
  _ = move_in(edit home, Needs { hunger: 600 })
  var events = home.advance(50)
  home.set_needs(ann, Needs { tiredness: 800 })
  events.append(home.advance(150))

  lines = events.map(event => home.explain(event))
  for line in [
    "Ann begins dinner (hunger, 463)",
    "Ann is waiting for a turn at dinner (hunger, 347)",
    "Ann walks to the fridge",
    "Ann starts to cook at the stove",
    "Ann leaves the half-cooked meal at the stove",
    "Ann abandons dinner (now 0) for sleep (tiredness, 639)",
    "Ann picks up the half-cooked meal",
    "Ann is done with the half-cooked meal",
    "Ann finishes dinner",
  ] {
    expect lines.has(line)
  }
}

test "a wait is reported again only after it has ended" {
  var home = flat()
  _ = move_in(edit home, Needs { tiredness: 700 })
  bo = move_in(edit home, Needs { tiredness: 600 })
  expect story(home.advance(100), bo) == ["0 wait for 1"]
  home.set_needs(bo, Needs {})
  expect story(home.advance(100), bo) == []
  home.set_needs(bo, Needs { tiredness: 600 })
  expect story(home.advance(100), bo) == ["200 wait for 1"]
}

test "an event that didn't come from this home is refused" {
  var home = flat()
  _ = move_in(edit home, Needs { hunger: 700 })
  event = home.advance(1)[0]
  expect home.explain(Event { ..event, resident: 1 }) fails :unknown_resident(1)
  expect home.explain(Event { ..event, activity: 2 }) fails :unknown_activity(2)

  walk = Walk { from: 0, to: -1, seconds: 1 }
  expect home.explain(Event { ..event, action: :walk(walk) }) fails :unknown_object(-1)
  task = Task { step: 3, object: 0, seconds: 1 }
  expect home.explain(Event { ..event, action: :perform(task) }) fails :unknown_step(3)
  expect home.explain(Event { ..event, action: :invite(-1) }) fails :unknown_resident(-1)
  expect home.explain(Event { ..event, action: :call_off(1) }) fails :unknown_resident(1)
}
