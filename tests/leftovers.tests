// What an abandoned plan leaves behind, and who comes back to it.

import ../housemates { Home }
import ../src/items { Item, Progress }
import ../src/needs { Needs }
import ./kit {
  ana, bed, ben, cleo, dining_table, dinner, eager, flat, fridge, move_in, stove, until,
}

const exhausted = Needs { tiredness: 1000 }

// Ana starts dinner, and drops it to go to bed after this many seconds.
fn interrupted_after(seconds: u32) -> Home {
  var home = flat()
  move_in(edit home, Needs { hunger: 700 }, eager)
  _ = home.advance(seconds)
  home.set_needs(ana, exhausted)
  _ = home.advance(10)
  home
}

fn meal(name: Str, at: Int, step: Int, seconds_done: u32) -> Item {
  Item { id: 0, name, at, activity: dinner, progress: Progress { step, seconds_done } }
}

test "what's left depends on how far dinner had got" {
  expect interrupted_after(10).items() == []
  expect interrupted_after(15).items() == [meal("ingredients", fridge, 1, 0)]
  expect interrupted_after(20).items() == [meal("ingredients", stove, 1, 0)]
  expect interrupted_after(50).items() == [meal("half-cooked meal", stove, 1, 30)]
  expect interrupted_after(120).items() == [meal("hot meal", stove, 2, 0)]
  expect interrupted_after(140).items() == [meal("half-eaten meal", dining_table, 2, 15)]
}

test "the cook comes back, and only has the rest of the cooking to do" {
  var home = interrupted_after(50)
  home.set_needs(ana, Needs { hunger: 800 })
  expect until(edit home, 200, of: ana)[1..] == [
    "60 Ana begins dinner (hunger, 586)",
    "60 Ana walks to the stove",
    "65 Ana picks up the half-cooked meal (item 0)",
    "65 Ana starts to cook at the stove for 70 s",
    "135 Ana walks to the table",
    "140 Ana starts to eat at the table for 60 s",
    "200 Ana is done with the half-cooked meal (item 0)",
    "200 Ana finishes dinner",
  ]

  expect home.items() == []
}

test "someone who finishes another's plate only gets what was left on it" {
  var home = interrupted_after(130)
  move_in(edit home, Needs { hunger: 550 }, eager)
  expect until(edit home, 200, of: ben).has("200 Ben is done with the half-eaten meal (item 0)")
  expect home.status(ben).needs.hunger == 0

  home = interrupted_after(140)
  move_in(edit home, Needs { hunger: 460 }, eager)
  expect until(edit home, 200, of: ben).has("200 Ben is done with the half-eaten meal (item 0)")
  expect home.status(ben).needs.hunger == 10
}

test "two residents can't go for the same meal, and it lies there until it's picked up" {
  var home = interrupted_after(120)
  move_in(edit home, Needs { hunger: 700 }, eager)
  move_in(edit home, Needs { hunger: 600 }, eager)
  _ = home.advance(1)
  expect home.status(ben).reservations == [dining_table]
  expect home.status(cleo).reservations == [fridge, stove, dining_table]
  expect home.items().size == 1 and home.status(ben).carrying is none

  _ = home.advance(5)
  expect home.items() == [] and home.status(ben).carrying == 0
}

test "a meal that's abandoned again is the same item, wherever it's been carried to" {
  var home = interrupted_after(50)
  home.set_places(bed, 2)
  move_in(edit home, Needs { hunger: 800 }, eager)
  _ = home.advance(78)
  home.set_needs(ben, exhausted)
  _ = home.advance(10)
  expect home.items() == [meal("hot meal", dining_table, 2, 0)]
}

test "a meal that's given up on before it's picked up stays as it was" {
  var home = interrupted_after(50)
  home.set_places(bed, 2)
  move_in(edit home, Needs { hunger: 800 }, eager)
  _ = home.advance(1)
  expect home.status(ben).reservations == [stove, dining_table]

  home.set_needs(ben, exhausted)
  _ = home.advance(10)
  expect home.status(ben).reservations == [bed]
  expect home.items() == [meal("half-cooked meal", stove, 1, 30)]
}
