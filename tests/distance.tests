// Going back to unfinished work that's a long way off.

import ../housemates { Home }
import ../src/apartment { Activity, Mess, Object, Step }
import ../src/needs { Needs }
import ./kit {
  ana, bed, ben, dining_table, dinner, dish, door, eager, flat, flat_with_sink, fridge, move_in,
  sink, stove, until,
}

// Washing a dish takes 595 seconds, and 600 with the walk from the dish to the sink.
const wash_seconds = 595

// Ana has gone to bed, and left a hot meal at the stove.
fn flat_with_hot_meal() -> Home {
  var home = flat()
  move_in(edit home, Needs { hunger: 700 }, eager)
  _ = home.advance(120)
  home.set_needs(ana, Needs { tiredness: 1000 })
  _ = home.advance(10)
  home
}

test "a leftover meal is worth half as much when it's an hour away" {
  var home = flat_with_hot_meal()
  home.set_travel(door, stove, 3595)  // It's 5 more to the table.
  home.set_travel(door, fridge, 9000)
  move_in(edit home, Needs { hunger: 600 }, eager)
  expect until(edit home, 131)
    == ["130 Ben begins dinner (hunger, {360 / 2})", "130 Ben walks to the stove"]
}

test "a resident cooks afresh if that's quicker than fetching the leftovers" {
  var home = flat_with_hot_meal()
  home.set_travel(door, stove, 3595)
  move_in(edit home, Needs { hunger: 600 }, eager)
  _ = home.advance(1)
  expect home.status(ben).activity == dinner
  expect home.status(ben).reservations == [fridge, stove, dining_table]
}

test "the walk to a dish counts against washing it" {
  var home = flat_with_sink(wash_seconds)
  home.set_travel(door, bed, 3000)
  _ = home.add_mess(dish, bed)
  move_in(edit home, Needs {}, eager)
  expect home.advance(1)[0].reason.score == 200 / 2
}

test "a dish that's too far off isn't worth the bother" {
  var home = flat_with_sink(wash_seconds)
  home.set_travel(door, bed, 3 * 3600)
  _ = home.add_mess(dish, bed)
  move_in(edit home, Needs {}, eager)
  expect home.advance(100) == []
}

test "a dish goes to the sink that's nearest to it, and not to where the resident set out from" {
  var home = flat_with_sink(wash_seconds)
  basin = Object { name: "basin by the bed", places: 1, offers: ["wash"] }
  basin_id = home.add_object(basin, [90, 90, 90, 90, 1, 90])
  _ = home.add_mess(dish, bed)
  move_in(edit home, Needs {}, eager)
  expect until(edit home, 7, of: ana)[1..] == [
    "0 Ana walks to the bed",
    "5 Ana picks up the dirty dish (item 0)",
    "5 Ana walks to the basin by the bed",
    "6 Ana starts to wash at the basin by the bed for 595 s",
  ]
}

test "the nearer of two dishes is washed first, whichever was left first" {
  var home = flat_with_sink(wash_seconds)
  home.set_travel(door, bed, 600)
  for at in each([bed, dining_table], [dining_table, bed]) { _ = home.add_mess(dish, at) }
  move_in(edit home, Needs {}, eager)
  _ = home.advance(6)
  expect home.items().map(item => item.at) == [bed]
  expect home.status(ana).at == sink
}
