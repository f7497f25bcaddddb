// Dishes, and who washes them.

import ../housemates { Home }
import ../src/apartment { Activity, Mess, Object, Step }
import ../src/needs { Needs }
import ../src/scoring { Personality }
import ./kit { ana, dining_table, dish, eager, flat_with_sink, move_in, sink, until }

test "a meal leaves a dish, which a tidy resident takes to the sink" {
  var home = flat_with_sink()
  move_in(edit home, Needs { hunger: 600 }, eager)
  expect until(edit home, 1000, of: ana)[3..] == [
    "65 Ana leaves the dirty dish at the table (item 0)",
    "65 Ana finishes a snack",
    "65 Ana begins washing up (tidiness, 194)",
    "65 Ana picks up the dirty dish (item 0)",
    "65 Ana walks to the sink",
    "70 Ana starts to wash at the sink for 100 s",
    "170 Ana is done with the dirty dish (item 0)",
    "170 Ana finishes washing up",
  ]
}

test "a slob leaves the dishes, and a tidy housemate washes every one" {
  var home = flat_with_sink()
  move_in(edit home, Needs { hunger: 600 }, Personality { ..eager, tidiness: 25 })
  _ = home.add_mess(dish, dining_table)
  _ = home.advance(1000)
  expect home.items().map(item => item.id) == [0, 1]

  move_in(edit home, Needs {}, eager)
  _ = home.advance(1000)
  expect home.items() == []
}

test "a resident comes back to the dish they'd started before taking a new one" {
  var home = flat_with_sink()
  move_in(edit home, Needs {}, eager)
  _ = home.add_mess(dish, sink)
  _ = home.add_mess(dish, sink)
  _ = home.advance(70)
  home.set_needs(ana, Needs { tiredness: 900 })

  lines = until(edit home, 1120, of: ana)
  expect lines[0] == "70 Ana leaves the soapy dish at the sink (item 0)"
  expect lines.has("1080 Ana picks up the soapy dish (item 0)")
    and lines.has("1080 Ana starts to wash at the sink for 35 s")
}

test "no chore is worth abandoning a plan for" {
  var home = flat_with_sink()
  move_in(edit home, Needs { tiredness: 300 }, Personality { ..eager, urgent_at: 0 })
  _ = home.advance(500)
  _ = home.add_mess(dish, sink)
  expect until(edit home, 1000, of: ana) == []
}

test "a mess needs a real chore and a real object" {
  var home = flat_with_sink()
  expect home.add_mess(Mess { ..dish, chore: 4 }, sink) fails :unknown_activity(4)
  expect home.add_mess(dish, 6) fails :unknown_object(6)
  expect home.items() == []
}
