// What happens to the rest of a gathering when someone leaves it.

import ../src/apartment { Activity, Object, Step }
import ../src/items { Progress }
import ../src/needs { Needs }
import ./kit {
  ana, bed, before_a_chat, before_dinner, ben, cleo, dining_table, door, lounge, move_in, sofa,
  stove, until,
}

test "a guest's leaving stops the cook, who carries on when they're back" {
  var home = before_dinner()
  _ = until(edit home, 45)
  home.set_needs(ben, Needs { hunger: 400, tiredness: 1000 })
  expect until(edit home, 51) == [
    "50 Ben abandons dinner (now 157) for a nap (tiredness, 997)",
    "50 Ben begins a nap (tiredness, 997)",
    "50 Ana leaves the half-cooked dinner at the stove (item 0)",
    "50 Ana calls off dinner, since Ben has left",
    "50 Ben walks to the bed",
  ]

  expect home.items().map(item => item.progress) == [Progress { step: 0, seconds_done: 50 }]
  status = home.status(ana)
  expect status.activity is none and status.reservations == [] and status.gathering == []

  expect until(edit home, 1319)[1..] == [
    "660 Ben finishes a nap",
    "660 Ana begins dinner (hunger, 354)",
    "660 Ana invites Ben to dinner",
    "660 Ben begins dinner (hunger, 157)",
    "660 Ana picks up the half-cooked dinner (item 0)",
    "660 Ana starts to cook at the stove for 50 s",
    "660 Ben walks to the table",
    "670 Ben is waiting for the others to join dinner",
    "710 Ana walks to the table",
    "720 Ana starts to eat at the table for 600 s",
    "720 Ben starts to eat at the table for 600 s",
  ]

  expect until(edit home, 1320).last() == "1320 Ben finishes dinner"
  expect home.items().map(item => item.name) == ["dish", "dish"]
}

test "a guest who's walking is called off when they arrive" {
  var home = before_a_chat()
  home.set_travel(door, sofa, 65)
  _ = until(edit home, 15)
  home.set_needs(ana, Needs { tiredness: 1000, loneliness: 600 })
  expect until(edit home, 21)[0] == "20 Ana abandons a chat (now 355) for a nap (tiredness, 997)"

  walking = home.status(ben)
  expect walking.posture is :walking(_)
    and walking.reservations == [sofa]
    and walking.gathering == [ben]
  expect until(edit home, 66)[1..] == ["65 Ben calls off a chat, since Ana has left"]

  idle = home.status(ben)
  expect idle.activity is none and idle.at == sofa and idle.reservations == []
  expect idle.needs.loneliness == 300
}

test "two who are walking list each other, until one arrives" {
  var home = before_a_chat(people: 3, places: 3)
  move_in(edit home, Needs { loneliness: 400 }, at: bed)
  home.set_travel(door, sofa, 65)
  home.set_travel(bed, sofa, 35)
  _ = until(edit home, 15)
  home.set_needs(ana, Needs { tiredness: 1000 })
  _ = until(edit home, 21)
  expect home.status(ben).gathering == [cleo, ben] and home.status(cleo).gathering == [cleo, ben]
  _ = until(edit home, 36)
  expect home.status(ben).gathering == [ben]
  expect until(edit home, 66) == ["65 Ben calls off a chat, since Ana has left"]
}

test "a host who's walking leaves the dinner where they arrive" {
  var home = before_dinner()
  home.set_travel(stove, dining_table, 25)
  _ = until(edit home, 105)
  home.set_needs(ben, Needs { tiredness: 1000 })
  expect until(edit home, 126).last_items(2) == [
    "125 Ana leaves the half-cooked dinner at the table (item 0)",
    "125 Ana calls off dinner, since Ben has left",
  ]
}

test "a guest can finish an abandoned dinner at once, with a new guest for what's left" {
  var home = before_dinner()
  _ = until(edit home, 210)
  move_in(edit home, Needs { hunger: 300 })
  home.set_needs(ana, Needs { tiredness: 1000 })
  home.set_needs(ben, Needs { hunger: 400 })
  expect until(edit home, 211)[..7] == [
    "210 Ana leaves the half-cooked dinner at the table (item 0)",
    "210 Ana abandons dinner (now 0) for a nap (tiredness, 997)",
    "210 Ana begins a nap (tiredness, 997)",
    "210 Ben calls off dinner, since Ana has left",
    "210 Ben begins dinner (hunger, 159)",
    "210 Ben invites Cleo to dinner",
    "210 Cleo begins dinner (hunger, 89)",
  ]

  expect home.items() == []
  expect until(edit home, 720).last() == "720 Cleo finishes dinner"
}

test "someone can leave one gathering to host another" {
  var home = before_a_chat()
  _ = until(edit home, 100)
  move_in(edit home, Needs { hunger: 300 })
  home.set_needs(ben, Needs { hunger: 1000 })
  expect until(edit home, 101)[2..5] == [
    "100 Ben invites Cleo to dinner",
    "100 Cleo begins dinner (hunger, 87)",
    "100 Ana calls off a chat, since Ben has left",
  ]
}

test "nobody leaves a gathering for the company of someone who's in it" {
  var home = before_a_chat()
  _ = until(edit home, 500)
  gossip = Step { action: "chat", seconds: 100, company: 36_000 }
  _ = home.add_activity(Activity { name: "gossip", steps: [gossip] })
  home.set_needs(ana, Needs { loneliness: 1000 })
  expect until(edit home, 510) == []
}

test "a place that's given up on arrival is free for a new route in the same second" {
  var home = lounge()
  move_in(edit home, Needs { hunger: 600 })
  move_in(edit home, Needs { hunger: 400 })
  home.set_travel(door, stove, 65)
  _ = until(edit home, 10)

  spare = home.add_object(Object { name: "spare stove", places: 1, offers: ["cook"] }, [10; 6])
  fry = Step { action: "cook", seconds: 600, relief: Needs { hunger: 3600 } }
  steps = [Step { action: "chat", seconds: 200 }, fry]
  _ = home.add_activity(Activity { name: "a snack", steps })
  move_in(edit home, Needs { hunger: 600 }, at: sofa)
  home.set_needs(ben, Needs { tiredness: 1000 })
  _ = until(edit home, 20)

  home.set_travel(sofa, spare, 500)
  _ = until(edit home, 65)
  expect home.status(cleo).reservations == [sofa, spare]
  _ = until(edit home, 66)
  expect home.status(cleo).reservations == [sofa, stove]
}
