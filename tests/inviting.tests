// Asking housemates to share a step, and meeting them for it.

import ../src/apartment { Activity, Object, Step }
import ../src/needs { Needs }
import ./kit {
  ana, bed, before_a_chat, before_dinner, ben, cleo, dining_table, door, eating, move_in, sofa,
  stove, until,
}

test "a guest comes for less than their laziness, and the host waits for them" {
  var home = before_a_chat()
  expect until(edit home, 10) == [
    "0 Ana begins a chat (loneliness, 359)",
    "0 Ana invites Ben to a chat",
    "0 Ben begins a chat (loneliness, 89)",
    "0 Ben walks to the sofa",
    "0 Ana is waiting for the others to join a chat",
  ]

  for id, loneliness in [600, 300] {
    status = home.status(id)
    expect status.reservations == [sofa] and status.gathering == [ana, ben]
    expect status.needs.loneliness == loneliness and status.posture is :standing
  }

  expect until(edit home, 610) == [
    "10 Ana starts to chat at the sofa for 600 s",
    "10 Ben starts to chat at the sofa for 600 s",
    "610 Ana finishes a chat",
    "610 Ben finishes a chat",
  ]

  status = home.status(each(ana, ben))
  expect status.needs.loneliness == 0 and status.gathering == []
}

test "a guest has to score more than half their laziness" {
  var home = before_a_chat()
  home.set_needs(ben, Needs { loneliness: 228 })
  expect until(edit home, 100) == []
  home.set_needs(ben, Needs { loneliness: 229 })
  expect until(edit home, 101).has("100 Ben begins a chat (loneliness, 51)")
}

test "without a place for each, nobody hosts and nobody waits" {
  var home = before_a_chat(places: 1)
  expect until(edit home, 100) == []
}

test "nobody waits for a turn at a shared activity" {
  var home = before_a_chat()
  _ = until(edit home, 20)
  for _ in 0..2 { move_in(edit home, Needs { loneliness: 600 }) }
  expect until(edit home, 609) == []
}

test "someone with a better plan for one isn't willing, and isn't asked while they're busy" {
  var home = before_a_chat()
  home.set_needs(ben, Needs { tiredness: 400, loneliness: 300 })
  expect until(edit home, 610) == [
    "0 Ben begins a nap (tiredness, 159)",
    "0 Ben walks to the bed",
    "10 Ben starts to sleep at the bed for 600 s",
    "610 Ben finishes a nap",
  ]

  lines = until(edit home, 1220)
  expect lines[1] == "610 Ana invites Ben to a chat"
  expect lines[5..] == [
    "620 Ana starts to chat at the sofa for 600 s",
    "620 Ben starts to chat at the sofa for 600 s",
    "1220 Ana finishes a chat",
    "1220 Ben finishes a chat",
  ]
}

test "an invitation wins over a plan for one that scores the same" {
  var home = before_a_chat()
  home.set_needs(ben, Needs { tiredness: 400, loneliness: 400 })
  expect until(edit home, 1).has("0 Ben begins a chat (loneliness, 159)")
}

test "the keenest is invited, and a tie goes to whoever moved in first" {
  var home = before_a_chat()
  move_in(edit home, Needs { loneliness: 400 }, at: bed)
  var tied = copy home
  expect until(edit home, 1)[1..3]
    == ["0 Ana invites Cleo to a chat", "0 Cleo begins a chat (loneliness, 159)"]
  expect home.status(ben).activity is none
  expect home.advance(1000).all(event => event.resident != ben)

  tied.set_needs(cleo, Needs { loneliness: 300 })
  expect until(edit tied, 1)[1] == "0 Ana invites Ben to a chat"
}

test "three start when the last is ready" {
  var home = before_a_chat(people: 3, places: 3)
  move_in(edit home, Needs { loneliness: 400 }, at: bed)
  home.set_travel(door, sofa, 30)
  expect until(edit home, 30) == [
    "0 Ana begins a chat (loneliness, 357)",
    "0 Ana invites Cleo to a chat",
    "0 Cleo begins a chat (loneliness, 159)",
    "0 Ana invites Ben to a chat",
    "0 Ben begins a chat (loneliness, 89)",
    "0 Ben walks to the sofa",
    "0 Cleo walks to the sofa",
    "0 Ana is waiting for the others to join a chat",
    "10 Cleo is waiting for the others to join a chat",
  ]

  expect home.status(each(ana, ben, cleo)).gathering == [ana, cleo, ben]
  names = ["Ana", "Ben", "Cleo"]
  expect until(edit home, 629)
    == names.map(name => "30 {name} starts to chat at the sofa for 600 s")
  expect until(edit home, 630) == names.map(name => "630 {name} finishes a chat")
}

test "the host picks the object where they can start soonest" {
  var home = before_a_chat()
  home.set_travel(door, sofa, 600)
  _ = home.add_object(Object { name: "bench", places: 2, offers: ["chat"] }, [10; 6])
  expect until(edit home, 610) == [
    "0 Ana begins a chat (loneliness, 359)",
    "0 Ana invites Ben to a chat",
    "0 Ben begins a chat (loneliness, 89)",
    "0 Ana walks to the bench",
    "0 Ben walks to the bench",
    "10 Ana starts to chat at the bench for 600 s",
    "10 Ben starts to chat at the bench for 600 s",
    "610 Ana finishes a chat",
    "610 Ben finishes a chat",
  ]
}

test "between equal objects, the host walks less, and then takes the one that was added first" {
  var home = before_a_chat(places: 1)
  for at, (name, walk) in [("bench", 9), ("porch", 8), ("swing", 8)] {
    var travel = List.filled(6 + at, u32(10))
    travel[sofa] = u32(walk)
    _ = home.add_object(Object { name, places: 2, offers: ["chat"] }, travel)
  }

  expect until(edit home, 1).has("0 Ana walks to the porch")
}

test "nobody waits for a guest whose walk takes no time" {
  var home = before_a_chat()
  home.set_travel(door, sofa, 0)
  expect until(edit home, 1)[3..] == [
    "0 Ben walks to the sofa",
    "0 Ana starts to chat at the sofa for 600 s",
    "0 Ben starts to chat at the sofa for 600 s",
  ]
}

test "a guest gains nothing while the host cooks, and each diner leaves a dish" {
  var home = before_dinner()
  expect until(edit home, 11) == [
    "0 Ana begins dinner (hunger, 349)",
    "0 Ana invites Ben to dinner",
    "0 Ben begins dinner (hunger, 155)",
    "0 Ana starts to cook at the stove for 100 s",
    "0 Ben walks to the table",
    "10 Ben is waiting for the others to join dinner",
  ]

  expect home.status(ana).reservations == [stove, dining_table]
  expect home.status(ben).reservations == [dining_table]
  expect until(edit home, 110) == ["100 Ana walks to the table"]
  expect home.status(ben).needs.hunger == 400
  expect until(edit home, 710) == [
    "110 Ana starts to eat at the table for 600 s",
    "110 Ben starts to eat at the table for 600 s",
    "710 Ana leaves the dish at the table (item 0)",
    "710 Ana finishes dinner",
    "710 Ben leaves the dish at the table (item 1)",
    "710 Ben finishes dinner",
  ]

  expect home.items().map(item => item.at) == [dining_table, dining_table]
}

test "a blocked host doesn't move the shared step" {
  var home = before_dinner()
  _ = home.add_object(Object { name: "spare table", places: 2, offers: ["eat"] }, [10; 6])
  _ = until(edit home, 50)
  home.set_travel(stove, dining_table, 500)
  lines = until(edit home, 1200)
  expect lines[1..3] == [
    "600 Ana starts to eat at the table for 600 s",
    "600 Ben starts to eat at the table for 600 s",
  ]
  expect lines.last() == "1200 Ben finishes dinner"
}

test "a blocked host moves an earlier step" {
  var home = before_dinner()
  spare = home.add_object(Object { name: "spare", places: 2, offers: ["chat", "eat"] }, [20; 6])
  eat = Step { action: "eat", seconds: 60, relief: Needs { hunger: 36_000 } }
  steps = [Step { action: "cook", seconds: 20 }, Step { action: "chat", seconds: 5 }, eat]
  _ = home.add_activity(Activity { name: "a snack", steps, people: 2 })
  _ = until(edit home, 10)
  expect home.status(ana).reservations == [stove, sofa, dining_table]
  home.set_travel(stove, sofa, 500)
  _ = until(edit home, 11)
  expect home.status(ana).reservations == [stove, spare, dining_table]
}

test "a host only goes out of their way for company if the guest would still come" {
  var home = before_dinner()
  _ = home.add_object(Object { name: "near pot", places: 1, offers: ["stir"] }, [10; 6])
  _ = home.add_object(Object { name: "far pot", places: 2, offers: ["stir"] }, [300; 7])
  stir = Step { action: "stir", seconds: 600, company: 3600 }
  _ = home.add_activity(Activity { name: "stew", steps: [stir, eating], people: 2 })

  is_keen = each(false, true)
  home.set_needs(ana, Needs { hunger: 400, loneliness: 1000 })
  home.set_needs(ben, Needs { hunger: if is_keen { 300 } else { 253 } })
  expect until(edit home, 1).has("0 Ana walks to the far pot") == is_keen
}
