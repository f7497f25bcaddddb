// It takes two to talk.

import ../housemates { Home }
import ../src/apartment { Activity, Mess, Object, Step }
import ../src/needs { Needs }
import ./kit {
  ana, ben, cleo, dining_table, door, eager, flat, fridge, furnished, gobbling, move_in, offer,
  points, sofa, until,
}

const lonely = Needs { loneliness: 700 }

// A chat takes a point off loneliness each second.
fn flat_with_sofa(places: u16 = 2) -> Home {
  var home = flat()
  _ = home.add_object(Object { name: "sofa", places, offers: ["chat", "sleep"] }, [4, 5, 5, 5, 5])
  chat = Step { action: "chat", seconds: 400, company: 3600 }
  _ = home.add_activity(Activity { name: "chat", steps: [chat] })
  home
}

test "two residents gain only for the seconds that they're both there" {
  var home = flat_with_sofa()
  move_in(edit home, lonely, eager)
  move_in(edit home, Needs {}, eager)
  _ = home.advance(100)
  expect home.status(ana).reservations == [sofa] and home.status(ana).needs == lonely

  home.set_needs(ben, lonely)
  _ = home.advance(304)  // Ben arrives after 4 seconds, and Ana's chat ends with the last.
  expect home.status(ana).needs.loneliness == 400 and home.status(ben).needs.loneliness == 400
}

test "someone who's asleep on the sofa is no company" {
  var home = flat_with_sofa()
  move_in(edit home, lonely, eager)
  move_in(edit home, Needs {}, eager)
  _ = home.advance(10)
  home.set_needs(ben, Needs { tiredness: 700, loneliness: 100 })
  _ = home.advance(100)
  expect home.status(ana).reservations == [sofa] and home.status(ben).reservations == [sofa]
  expect home.status(ana).needs == lonely and home.status(ben).needs.loneliness == 100
}

test "a resident walks past an empty sofa to one with a friend on it" {
  var home = flat_with_sofa()
  move_in(edit home, lonely, eager)
  move_in(edit home, Needs {}, eager)
  _ = home.advance(10)
  _ = home.add_object(Object { name: "nearer sofa", places: 2, offers: ["chat"] }, [1; 6])
  home.set_needs(ben, lonely)
  _ = home.advance(10)
  expect home.status(ana).reservations == [sofa] and home.status(ben).reservations == [sofa]
}

test "nobody waits for company that can't come" {
  var alone = flat_with_sofa()
  move_in(edit alone, lonely, eager)
  expect until(edit alone, 100, of: ana) == []

  var cramped = flat_with_sofa(places: 1)
  move_in(edit cramped, lonely, eager)
  move_in(edit cramped, lonely, eager)
  expect cramped.advance(100) == []
}

test "someone who's drawn to the sofa by a friend goes at once, and isn't said to be waiting" {
  var home = flat_with_sofa()
  move_in(edit home, Needs { loneliness: 250 }, eager)
  move_in(edit home, lonely, eager)
  expect until(edit home, 1, of: ana)
    == ["0 Ana begins chat (loneliness, 61)", "0 Ana walks to the sofa"]
}

test "nobody waits up for a housemate who's just gone to bed" {
  var home = flat_with_sofa()
  move_in(edit home, Needs { tiredness: 900 }, eager)
  move_in(edit home, lonely, eager)
  expect until(edit home, 600, of: ben) == []
  expect until(edit home, 1000, of: ben).size > 0
}

test "a resident goes along with a friend who has just set off on a long walk" {
  var home = flat_with_sofa()
  home.set_travel(door, sofa, 400)
  move_in(edit home, lonely, eager)
  move_in(edit home, Needs { loneliness: 300 }, eager)
  _ = home.advance(800)
  expect home.status(ana).needs.loneliness == 300 and home.status(ben).needs.loneliness == 0
}

test "the time between two visits isn't company" {
  var home = flat_with_sofa()
  greet = Step { action: "chat", seconds: 10, company: 3600 }
  eat = Step { action: "eat", seconds: 1000, relief: Needs { hunger: 3600 } }
  _ = home.add_activity(Activity { name: "eat alone", steps: [greet, eat, greet] })
  move_in(edit home, Needs { hunger: 1000 }, eager)
  move_in(edit home, Needs { loneliness: 300 }, eager)
  expect until(edit home, 100, of: ben) == []
}

test "nobody takes the last place on the sofa in the hope that someone will join them" {
  var home = flat_with_sofa()
  move_in(edit home, Needs { tiredness: 900 }, eager)
  move_in(edit home, lonely, eager)
  move_in(edit home, Needs {}, eager)
  expect until(edit home, 100, of: ben) == ["0 Ben is waiting for a turn at chat (loneliness, 129)"]
  expect home.status(ana).reservations == [sofa]
}

test "a hungry resident eats on a stool when the table for two is out of reach" {
  var home = flat_with_sofa()
  stool = home.add_object(Object { name: "stool", places: 1, offers: ["eat"] }, [5; 6])
  eat = Step { ..gobbling, company: 450 }
  _ = home.add_activity(Activity { name: "snack", steps: [eat] })
  for locked in [fridge, dining_table] {
    for from in [door, stool] { home.set_travel(from, locked, 86_400) }
  }

  move_in(edit home, Needs { hunger: 1000 }, eager)
  move_in(edit home, Needs {}, eager)
  _ = home.advance(65)
  expect home.status(ana).at == stool and home.status(ana).needs.hunger == 400
}

test "a resident joins the friend who's there now, and not the one who's coming much later" {
  var home = flat_with_sofa()
  _ = home.add_object(Object { name: "bar", places: 2, offers: ["chat", "drink"] }, [
    1, 9, 9, 9, 9, 9,
  ])
  brew = Step { action: "cook", seconds: 1000 }
  drink = Step { action: "drink", seconds: 60, company: 1 }
  tea = home.add_activity(Activity { name: "tea", steps: [brew, drink], tidying: 200 })
  move_in(edit home, lonely, eager, at: sofa)
  move_in(edit home, Needs {}, eager)
  move_in(edit home, Needs {}, eager)
  _ = home.advance(10)

  _ = home.add_mess(Mess { name: "teapot", chore: tea }, door)
  _ = home.advance(10)

  home.set_needs(cleo, lonely)
  _ = home.advance(1)
  expect home.status(ben).activity == tea and home.status(cleo).reservations == [sofa]
}

test "two friends meet on the bench when someone's asleep on the sofa" {
  var home = flat_with_sofa()
  move_in(edit home, Needs { tiredness: 900 }, eager)
  bench = home.add_object(Object { name: "bench", places: 2, offers: ["chat"] }, [9; 6])
  move_in(edit home, lonely, eager)
  move_in(edit home, lonely, eager)
  _ = home.advance(1)
  expect home.status(ben).reservations == [bench] and home.status(cleo).reservations == [bench]
}

// Ana is tired and Ben is lonely, and lounging is good for both.
fn lounging_on(places: u16) -> List<Text> {
  var home = furnished([("sofa", places, "lounge")])
  rest = Step { action: "lounge", seconds: 600, relief: Needs { tiredness: 3600 }, company: 3600 }
  offer(edit home, "lounging", [rest])
  move_in(edit home, points(0, 600, 0))
  move_in(edit home, points(0, 0, 600))
  until(edit home, 1000, walks: false)
}

test "nobody waits to join a friend on a sofa for one" {
  expect lounging_on(1) == [
    "0 Ana begins lounging (tiredness, 359)",
    "10 Ana starts to lounge at the sofa for 600 s",
    "610 Ana finishes lounging",
  ]

  expect lounging_on(2) == [
    "0 Ana begins lounging (tiredness, 359)",
    "0 Ben begins lounging (loneliness, 359)",
    "10 Ana starts to lounge at the sofa for 600 s",
    "10 Ben starts to lounge at the sofa for 600 s",
    "610 Ana finishes lounging",
    "610 Ben finishes lounging",
  ]
}
