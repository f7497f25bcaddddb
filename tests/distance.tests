// Going back to unfinished work that's a long way off.

import ../housemates { Home }
import ../src/apartment { Activity, Mess, Object, Step }
import ../src/needs { Needs }
import ./flat { bed, dining_table, dinner, door, flat, fridge, move_in, story, stove }

const sink = 5
const wash_up = 2
const dish = Mess { name: "dirty dish", chore: wash_up }

// Washing a dish takes 595 seconds, and 600 with the walk from the dish to the sink.
fn flat_with_sink() -> Home {
  var home = flat()
  _ = home.add_object(Object { name: "sink", places: 1, offers: ["wash"] }, [5; 5])
  wash = Step { action: "wash", seconds: 595 }
  _ = home.add_activity(Activity { name: "wash up", steps: [wash], is_chore: true, tidying: 200 })
  home
}

// Ann has gone to bed, and left a hot meal at the stove.
fn flat_with_hot_meal() -> Home {
  var home = flat()
  ann = move_in(edit home, Needs { hunger: 700 })
  _ = home.advance(120)
  home.set_needs(ann, Needs { tiredness: 1000 })
  _ = home.advance(10)
  home
}

test "a leftover meal is worth half as much when it's an hour away" {
  var home = flat_with_hot_meal()
  home.set_travel(door, stove, 3595)  // It's 5 more to the table.
  home.set_travel(door, fridge, 9000)
  bo = move_in(edit home, Needs { hunger: 600 })
  events = home.advance(1)
  expect story(events, bo) == ["130 begin 0 for hunger", "130 walk to {stove}"]
  expect events[0].reason.score == 360 / 2
}

test "a resident cooks afresh if that's quicker than fetching the leftovers" {
  var home = flat_with_hot_meal()
  home.set_travel(door, stove, 3595)
  bo = move_in(edit home, Needs { hunger: 600 })
  _ = home.advance(1)
  expect home.status(bo).activity == dinner
  expect home.status(bo).reservations == [fridge, stove, dining_table]
}

test "the walk to a dish counts against washing it" {
  var home = flat_with_sink()
  home.set_travel(door, bed, 3000)
  _ = home.add_mess(dish, bed)
  _ = move_in(edit home, Needs {})
  expect home.advance(1)[0].reason.score == 200 / 2
}

test "a dish that's too far off isn't worth the bother" {
  var home = flat_with_sink()
  home.set_travel(door, bed, 3 * 3600)
  _ = home.add_mess(dish, bed)
  _ = move_in(edit home, Needs {})
  expect home.advance(100) == []
}

test "a dish goes to the sink that's nearest to it, and not to where the resident set out from" {
  var home = flat_with_sink()
  basin = Object { name: "basin by the bed", places: 1, offers: ["wash"] }
  basin_id = home.add_object(basin, [90, 90, 90, 90, 1, 90])
  _ = home.add_mess(dish, bed)
  ann = move_in(edit home, Needs {})
  expect story(home.advance(7), ann)[1..] == [
    "0 walk to {bed}",
    "5 pick up dirty dish 0",
    "5 walk to {basin_id}",
    "6 step 0 at {basin_id} for 595",
  ]
}

test "the nearer of two dishes is washed first, whichever was left first" {
  var home = flat_with_sink()
  home.set_travel(door, bed, 600)
  for at in each([bed, dining_table], [dining_table, bed]) { _ = home.add_mess(dish, at) }
  _ = move_in(edit home, Needs {})
  _ = home.advance(6)
  expect home.items().map(item => item.at) == [bed]
  expect home.status(0).at == sink
}
