// Dishes, and who washes them.

import ../housemates { Home }
import ../src/apartment { Activity, Mess, Object, Step }
import ../src/needs { Needs }
import ../src/scoring { Personality }
import ./kit { ana, dining_table, dish, eager, flat_with_sink, move_in, sink, story }

test "a meal leaves a dish, which a tidy resident takes to the sink" {
  var home = flat_with_sink()
  move_in(edit home, Needs { hunger: 600 }, eager)
  expect story(home.advance(1000), ana)[3..] == [
    "65 put down dirty dish 0 at 3",
    "65 finish",
    "65 begin 2 for tidiness",
    "65 pick up dirty dish 0",
    "65 walk to 5",
    "70 step 0 at 5 for 100",
    "170 use up 0",
    "170 finish",
  ]
}

test "a slob leaves the dishes, and a tidy housemate washes every one" {
  var home = flat_with_sink()
  move_in(edit home, Needs { hunger: 600 }, Personality { ..eager, tidiness: 25 })
  _ = home.add_mess(dish, dining_table)
  _ = home.advance(1000)
  expect home.items().map(item => item.id) == [0, 1]

  move_in(edit home, Needs {}, eager)
  _ = home.advance(1000)
  expect home.items() == []
}

test "a resident comes back to the dish they'd started before taking a new one" {
  var home = flat_with_sink()
  move_in(edit home, Needs {}, eager)
  _ = home.add_mess(dish, sink)
  _ = home.add_mess(dish, sink)
  _ = home.advance(70)
  home.set_needs(ana, Needs { tiredness: 900 })

  lines = story(home.advance(1050), ana)
  expect lines[0] == "70 put down soapy dish 0 at 5"
  expect lines.has("1080 pick up soapy dish 0") and lines.has("1080 step 0 at 5 for 35")
}

test "no chore is worth abandoning a plan for" {
  var home = flat_with_sink()
  move_in(edit home, Needs { tiredness: 300 }, Personality { ..eager, urgent_at: 0 })
  _ = home.advance(500)
  _ = home.add_mess(dish, sink)
  expect story(home.advance(500), ana) == []
}

test "a mess needs a real chore and a real object" {
  var home = flat_with_sink()
  expect home.add_mess(Mess { ..dish, chore: 4 }, sink) fails :unknown_activity(4)
  expect home.add_mess(dish, 6) fails :unknown_object(6)
  expect home.items() == []
}
