// Changing how many places an object has.

import ../housemates { Home }
import ../src/apartment { Object }
import ../src/items { Progress }
import ../src/needs { Needs }
import ./kit {
  ana, bed, before_a_chat, before_dinner, ben, dining_table, door, lounge, move_in, sofa, stove,
  until,
}

// It's 25. Ana has the only place in the bed, and Ben is waiting for it.
fn with_ben_waiting() -> Home {
  var home = lounge(diners: 1)
  move_in(edit home, Needs { tiredness: 600 })
  move_in(edit home, Needs { tiredness: 500 })
  expect until(edit home, 25) == [
    "0 Ana begins a nap (tiredness, 359)",
    "0 Ben is waiting for a turn at a nap (tiredness, 249)",
    "0 Ana walks to the bed",
    "10 Ana starts to sleep at the bed for 600 s",
  ]

  home
}

const ben_sleeps_next: List<Text> = [
  "610 Ana finishes a nap",
  "610 Ben begins a nap (tiredness, 249)",
  "610 Ben walks to the bed",
  "620 Ben starts to sleep at the bed for 600 s",
  "1220 Ben finishes a nap",
]

test "nobody cooks at a broken stove, or waits for it, until it's mended" {
  var home = lounge(diners: 1)
  move_in(edit home, Needs { hunger: 600 })
  home.set_places(stove, 0)
  expect until(edit home, 105) == []

  home.set_places(stove, 1)
  expect until(edit home, 830) == [
    "110 Ana begins dinner (hunger, 348)",
    "110 Ana walks to the stove",
    "120 Ana starts to cook at the stove for 100 s",
    "220 Ana walks to the table",
    "230 Ana starts to eat at the table for 600 s",
    "830 Ana leaves the dish at the table (item 0)",
    "830 Ana finishes dinner",
  ]
}

test "someone who's waiting takes a new place when they next think" {
  var home = with_ben_waiting()
  home.set_places(bed, 2)
  expect until(edit home, 640) == [
    "30 Ben begins a nap (tiredness, 249)",
    "30 Ben walks to the bed",
    "40 Ben starts to sleep at the bed for 600 s",
    "610 Ana finishes a nap",
    "640 Ben finishes a nap",
  ]
}

test "spare places can be taken from an object that's in use" {
  var home = lounge(diners: 1)
  home.set_places(bed, 3)
  move_in(edit home, Needs { tiredness: 600 })
  move_in(edit home, Needs {})
  expect until(edit home, 25).last() == "10 Ana starts to sleep at the bed for 600 s"

  home.set_places(bed, 1)
  home.set_needs(ben, Needs { tiredness: 500 })
  expect until(edit home, 31) == ["30 Ben is waiting for a turn at a nap (tiredness, 249)"]
  expect until(edit home, 1220) == ben_sleeps_next
}

test "nobody hosts a chat until the sofa has room for two again" {
  var home = lounge(diners: 1)
  move_in(edit home, Needs { loneliness: 600 }, at: sofa)
  move_in(edit home, Needs { loneliness: 300 })
  home.set_places(sofa, 1)
  expect until(edit home, 45) == []

  home.set_places(sofa, 2)
  expect until(edit home, 660) == [
    "50 Ana begins a chat (loneliness, 359)",
    "50 Ana invites Ben to a chat",
    "50 Ben begins a chat (loneliness, 89)",
    "50 Ben walks to the sofa",
    "50 Ana is waiting for the others to join a chat",
    "60 Ana starts to chat at the sofa for 600 s",
    "60 Ben starts to chat at the sofa for 600 s",
    "660 Ana finishes a chat",
    "660 Ben finishes a chat",
  ]
}

test "a half-cooked meal is fetched from a broken stove, and finished elsewhere" {
  var home = lounge(diners: 1)
  move_in(edit home, Needs { hunger: 600 }, at: stove)
  expect until(edit home, 45).last() == "0 Ana starts to cook at the stove for 100 s"
  home.set_needs(ana, Needs { hunger: 600, tiredness: 1000 })
  expect until(edit home, 55).first()
    == "50 Ana leaves the half-cooked dinner at the stove (item 0)"
  items = home.items()
  expect items.map(item => (item.at, item.progress)) == [(stove, Progress { seconds_done: 50 })]

  home.set_places(stove, 0)
  _ = home.add_object(Object { name: "hob", places: 1, offers: ["cook"] }, List.filled(6, u32(10)))
  expect home.items() == items
  expect until(edit home, 1340) == [
    "60 Ana starts to sleep at the bed for 600 s",
    "660 Ana finishes a nap",
    "660 Ana begins dinner (hunger, 352)",
    "660 Ana walks to the stove",
    "670 Ana picks up the half-cooked dinner (item 0)",
    "670 Ana walks to the hob",
    "680 Ana starts to cook at the hob for 50 s",
    "730 Ana walks to the table",
    "740 Ana starts to eat at the table for 600 s",
    "1340 Ana is done with the half-cooked dinner (item 0)",
    "1340 Ana leaves the dish at the table (item 1)",
    "1340 Ana finishes dinner",
  ]
}

const counter = 6

// Ana is about to cook, and the counter has no places.
fn with_counter() -> Home {
  var home = lounge(diners: 1)
  object = Object { name: "counter", places: 0, offers: ["eat"] }
  _ = home.add_object(object, List.filled(counter, u32(10)))
  move_in(edit home, Needs { hunger: 600 }, at: stove)
  home
}

test "a blocked cook takes a shorter route through a new place" {
  var home = with_counter()
  _ = until(edit home, 45)
  home.set_travel(stove, dining_table, 500)
  expect until(edit home, 75) == [] and home.status(ana).reservations == [stove, dining_table]

  home.set_places(counter, 1)
  expect until(edit home, 81) == [] and home.status(ana).reservations == [stove, counter]
  expect until(edit home, 710) == [
    "100 Ana walks to the counter",
    "110 Ana starts to eat at the counter for 600 s",
    "710 Ana leaves the dish at the counter (item 0)",
    "710 Ana finishes dinner",
  ]
}

test "a cook who isn't blocked keeps their route, though a new place is nearer" {
  var home = with_counter()
  home.set_travel(stove, dining_table, 500)
  _ = until(edit home, 75)

  home.set_places(counter, 1)
  expect until(edit home, 81) == [] and home.status(ana).reservations == [stove, dining_table]
  expect until(edit home, 1200) == [
    "100 Ana walks to the table",
    "600 Ana starts to eat at the table for 600 s",
    "1200 Ana leaves the dish at the table (item 0)",
    "1200 Ana finishes dinner",
  ]
}

test "an unknown object is refused, and places that nobody can use make no difference" {
  var home = with_ben_waiting()
  before = copy home
  expect home.set_places(-1, 1) fails :unknown_object(-1)
  expect home.set_places(6, 1) fails :unknown_object(6)
  expect home == before

  home.set_places(bed, 1)
  home.set_places(door, 65535)
  expect until(edit home, 1220) == ben_sleeps_next
}

test "a place can't be taken from a cook who's on the way to it or using it" {
  var home = lounge(diners: 1)
  move_in(edit home, Needs { hunger: 600 })
  _ = until(edit home, each(1, 10, 50, 109))
  before = copy home
  expect home.set_places(each(stove, dining_table), 0) fails :places_held(1)
  expect home == before

  // She's done with the stove at 110, though she's still standing beside it.
  _ = until(edit home, 110)
  home.set_places(stove, 0)
  expect home.status(ana).at == stove
  expect until(edit home, 720).last() == "720 Ana finishes dinner"
}

test "a gathering's places can't be taken, before or during its shared step" {
  var home = before_a_chat(places: 3)
  _ = until(edit home, each(1, 300))
  expect home.set_places(sofa, each(0, 1)) fails :places_held(2)
  home.set_places(sofa, 2)
  expect until(edit home, 610).last_items(2)
    == ["610 Ana finishes a chat", "610 Ben finishes a chat"]
}

test "a guest who's walking to a gathering that's off holds their place until they arrive" {
  var home = before_dinner()
  home.set_travel(door, dining_table, 50)
  _ = until(edit home, 5)
  home.set_needs(ana, Needs { tiredness: 1000 })
  _ = until(edit home, 50)
  expect home.set_places(dining_table, 0) fails :places_held(1)

  expect until(edit home, 51) == ["50 Ben calls off dinner, since Ana has left"]
  home.set_places(dining_table, 0)
}

test "someone who's idle beside a broken object stays there" {
  var home = lounge(diners: 1)
  move_in(edit home, Needs { tiredness: 600 }, at: bed)
  before = home.status(ana)
  home.set_places(bed, 0)
  expect until(edit home, 100) == [] and home.status(ana) == before
}

test "a wait ends when its object breaks, and is told again when that's mended and taken" {
  var home = lounge(diners: 1)
  move_in(edit home, Needs { hunger: 600 }, at: dining_table)
  move_in(edit home, Needs { hunger: 500 })
  home.set_places(dining_table, 1)
  expect until(edit home, 115).has("0 Ben is waiting for a turn at dinner (hunger, 241)")

  home.set_places(stove, 0)
  expect until(edit home, 125) == ["120 Ana starts to eat at the table for 600 s"]
  home.set_places(stove, 1)
  expect until(edit home, 131) == ["130 Ben is waiting for a turn at dinner (hunger, 241)"]
}
