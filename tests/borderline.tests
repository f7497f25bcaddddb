// Cases at the edges of the rules, where a game might expect another answer. README.md lists most
// of them among its limits.

import ../housemates { Home }
import ../src/apartment { Object, Step }
import ../src/items { Item, Progress }
import ../src/needs { Needs }
import ../src/scoring { Personality }
import ./kit {
  ana, before_dinner, ben, chatting, dining_table, eating, furnished, move_in, offer, points,
  sleeping, snacking, steady, stove, until,
}

const lounging = Step { action: "lounge", seconds: 600, company: 3600 }

test "needs that are written back every 30 seconds never grow" {
  var home = furnished([])
  move_in(edit home, points(100, 100, 100), Personality { ..steady, growth: points(70, 27, 45) })

  var left_alone = copy home
  _ = left_alone.advance(3600)
  expect left_alone.status(ana).needs == points(170, 127, 145)

  while home.time() < 3600 {
    _ = home.advance(30)
    home.set_needs(ana, home.status(ana).needs)
  }

  expect home.status(ana).needs == points(100, 100, 100)
}

test "a keen guest who's far away stops a chat between two who are near" {
  var home = furnished([("sofa", 2, "chat")])
  yard = home.add_object(Object { name: "yard", places: 0, offers: [] }, [1800; 2])
  offer(edit home, "a chat", [chatting], people: 2)
  move_in(edit home, points(0, 0, 380))
  move_in(edit home, points(0, 0, 300))

  var without_cleo = copy home
  expect until(edit without_cleo, 86_400, walks: false) == [
    "0 Ana begins a chat (loneliness, 143)",
    "0 Ana invites Ben to a chat",
    "0 Ben begins a chat (loneliness, 89)",
    "10 Ana starts to chat at the sofa for 600 s",
    "10 Ben starts to chat at the sofa for 600 s",
    "610 Ana finishes a chat",
    "610 Ben finishes a chat",
  ]

  move_in(edit home, points(0, 0, 380), at: yard)
  expect home.advance(86_400) == []
}

test "the last seconds of a shared meal lie there for good" {
  var home = furnished([("table", 2, "eat"), ("bed", 1, "sleep")])
  offer(edit home, "dinner", [Step { ..eating, if_interrupted: "half-eaten dinner" }], people: 2)
  offer(edit home, "a nap", [sleeping])
  move_in(edit home, points(600, 0, 0))
  move_in(edit home, points(600, 0, 0))
  expect until(edit home, 575, walks: false).last_items(2) == [
    "10 Ana starts to eat at the table for 600 s",
    "10 Ben starts to eat at the table for 600 s",
  ]

  home.set_needs(ben, points(0, 1000, 0))
  expect until(edit home, 1995, walks: false)[1..4] == [
    "580 Ben begins a nap (tiredness, 997)",
    "580 Ana leaves the half-eaten dinner at the table (item 0)",
    "580 Ana calls off dinner, since Ben has left",
  ]

  progress = Progress { seconds_done: 570 }
  leftovers = Item { id: 0, name: "half-eaten dinner", at: 1, activity: 0, progress }
  expect home.items() == [leftovers]

  for id in [ana, ben] { home.set_needs(id, points(600, 0, 0)) }
  expect until(edit home, 86_400, walks: false) == [
    "2000 Ana begins dinner (hunger, 359)",
    "2000 Ana invites Ben to dinner",
    "2000 Ben begins dinner (hunger, 359)",
    "2000 Ana is waiting for the others to join dinner",
    "2010 Ana starts to eat at the table for 600 s",
    "2010 Ben starts to eat at the table for 600 s",
    "2610 Ana finishes dinner",
    "2610 Ben finishes dinner",
  ]

  expect home.items() == [leftovers]
}

// Ana is as lonely as can be, and Ben has no needs.
fn lonely_ana(furniture: [(Str, u16, Str)]) -> Home {
  var home = furnished(furniture)
  move_in(edit home, points(0, 0, 1000))
  move_in(edit home, Needs {})
  home
}

test "someone whose only company was asleep is let down" {
  var home = lonely_ana([("sofa", 2, "lounge sleep")])
  offer(edit home, "lounging", [lounging])
  offer(edit home, "a nap", [sleeping])
  expect until(edit home, 15, walks: false)
    == ["0 Ana begins lounging (loneliness, 277)", "10 Ana starts to lounge at the sofa for 600 s"]

  home.set_needs(ben, points(0, 600, 0))
  expect until(edit home, 3000, walks: false)[1..] == [
    "30 Ben starts to sleep at the sofa for 600 s",
    "610 Ana finishes lounging",
    "630 Ben finishes a nap",
  ]

  expect home.status(ana).needs.loneliness == 1000
}

// Ana lounges from 10 until 3610. Ben has a snack, and is then on the sofa for one second.
fn after_a_hello(company: u16) -> Home {
  var home = lonely_ana([("sofa", 2, "lounge"), ("fridge", 1, "snack")])
  offer(edit home, "lounging", [Step { ..lounging, seconds: 3600 }])
  offer(edit home, "a snack and a hello", [snacking, Step { ..lounging, seconds: 1, company }])
  expect until(edit home, 15, walks: false).last()
    == "10 Ana starts to lounge at the sofa for 3600 s"

  home.set_needs(ben, points(600, 0, 0))
  expect until(edit home, 3610, walks: false).last_items(3) == [
    "640 Ben starts to lounge at the sofa for 1 s",
    "641 Ben finishes a snack and a hello",
    "3610 Ana finishes lounging",
  ]

  home
}

test "one second of company keeps someone hopeful" {
  var home = after_a_hello(company: 1)
  expect until(edit home, 86_400, walks: false) == [
    "3610 Ana begins lounging (loneliness, 989)",
    "3610 Ana starts to lounge at the sofa for 3600 s",
    "7210 Ana finishes lounging",
  ]

  expect home.status(ana).needs.loneliness == 999

  home = after_a_hello(company: 0)
  expect home.advance(86_400) == [] and home.status(ana).needs.loneliness == 1000
}

test "someone who's let down can still host a gathering" {
  var home = lonely_ana([("sofa", 2, "lounge chat")])
  offer(edit home, "lounging", [lounging])
  expect until(edit home, 1005, walks: false)[1..]
    == ["10 Ana starts to lounge at the sofa for 600 s", "610 Ana finishes lounging"]

  offer(edit home, "a chat", [chatting], people: 2)
  home.set_needs(ben, points(0, 0, 250))
  expect until(edit home, 1620, walks: false) == [
    "1010 Ana begins a chat (loneliness, 837)",
    "1010 Ana invites Ben to a chat",
    "1010 Ben begins a chat (loneliness, 61)",
    "1010 Ana is waiting for the others to join a chat",
    "1020 Ana starts to chat at the sofa for 600 s",
    "1020 Ben starts to chat at the sofa for 600 s",
    "1620 Ana finishes a chat",
    "1620 Ben finishes a chat",
  ]

  expect home.status(ana).needs.loneliness == 400 and home.status(ben).needs.loneliness == 0
}

test "the switch that lets someone down can itself be made in hope of company" {
  var home = lonely_ana([("sofa", 2, "lounge"), ("bench", 2, "sit")])
  offer(edit home, "lounging", [lounging])
  expect until(edit home, 395, walks: false).last()
    == "10 Ana starts to lounge at the sofa for 600 s"

  offer(edit home, "sitting", [Step { action: "sit", seconds: 3600, company: 3600 }])
  expect until(edit home, 86_400, walks: false) == [
    "400 Ana abandons lounging (now 102) for sitting (loneliness, 987)",
    "400 Ana begins sitting (loneliness, 987)",
    "410 Ana starts to sit at the bench for 3600 s",
    "4010 Ana finishes sitting",
  ]
}

test "someone who's waiting takes new furniture when they next think" {
  var home = furnished([("bed", 1, "sleep")])
  offer(edit home, "a nap", [sleeping])
  move_in(edit home, points(0, 600, 0))
  move_in(edit home, points(0, 500, 0))
  expect until(edit home, 25, walks: false)[1..] == [
    "0 Ben is waiting for a turn at a nap (tiredness, 249)",
    "10 Ana starts to sleep at the bed for 600 s",
  ]

  _ = home.add_object(Object { name: "cot", places: 1, offers: ["sleep"] }, [10; 2])
  expect until(edit home, 640, walks: false) == [
    "30 Ben begins a nap (tiredness, 249)",
    "40 Ben starts to sleep at the cot for 600 s",
    "610 Ana finishes a nap",
    "640 Ben finishes a nap",
  ]
}

test "a guest waits a day for a host whose way to the shared step is blocked" {
  var home = before_dinner()
  _ = until(edit home, 50)
  home.set_travel(stove, dining_table, 86_400)
  expect until(edit home, 140) == ["100 Ana walks to the table"]

  home.set_travel(stove, dining_table, 10)
  expect until(edit home, 86_501) == [
    "86500 Ana starts to eat at the table for 600 s",
    "86500 Ben starts to eat at the table for 600 s",
  ]
}
