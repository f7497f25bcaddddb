// A resident switches only once for each need, until they next finish a plan.

import ../src/apartment { Step }
import ../src/needs { Needs }
import ./kit { ana, chatting, furnished, move_in, offer, points, sleeping, snacking, until }

test "two who'd each rather host than be a guest stop walking out on each other" {
  var home = furnished([("bed", 1, "sleep"), ("fridge", 1, "snack"), ("sofa", 2, "chat")])
  offer(edit home, "a nap", [sleeping])
  big_snack = Step { ..snacking, relief: Needs { hunger: 6000 } }
  offer(edit home, "a snack and a chat", [big_snack, chatting], people: 2)
  move_in(edit home, points(900, 800, 400))
  move_in(edit home, points(900, 800, 400))

  lines = until(edit home, 86_400, walks: false)
  expect lines.filter(line => line.contains("abandons")) == [
    "10 Ana abandons a nap (now 640) for a snack and a chat (hunger, 941)",
    "20 Ben abandons a snack and a chat (now 136) for a nap (tiredness, 638)",
    "30 Ben abandons a nap (now 640) for a snack and a chat (hunger, 941)",
    "40 Ana abandons a snack and a chat (now 136) for a nap (tiredness, 638)",
  ]

  expect lines.filter(line => line.contains("starts") or line.contains("finishes")) == [
    "50 Ana starts to sleep at the bed for 600 s",
    "650 Ana finishes a nap",
    "650 Ben starts to snack at the fridge for 600 s",
    "1260 Ana starts to chat at the sofa for 600 s",
    "1260 Ben starts to chat at the sofa for 600 s",
    "1860 Ana finishes a snack and a chat",
    "1860 Ben finishes a snack and a chat",
    "1870 Ben starts to sleep at the bed for 600 s",
    "2470 Ben finishes a nap",
  ]
}

test "three who each want a different gathering take turns" {
  var home = furnished([("table", 2, "dine"), ("sofa", 2, "chat"), ("TV", 2, "watch")])
  dining = Step { action: "dine", seconds: 600, relief: Needs { hunger: 3600 } }
  watching = Step { action: "watch", seconds: 600, relief: Needs { tiredness: 3600 } }
  offer(edit home, "dinner", [dining], people: 2)
  offer(edit home, "a chat", [chatting], people: 2)
  offer(edit home, "a film", [watching], people: 2)
  move_in(edit home, points(900, 400, 0))
  move_in(edit home, points(400, 0, 900))
  move_in(edit home, points(0, 900, 400))

  lines = until(edit home, 86_400, walks: false)
  expect lines.filter(line => line.contains("abandons")) == [
    "10 Ben abandons dinner (now 160) for a chat (loneliness, 718)",
    "20 Cleo abandons a chat (now 160) for a film (tiredness, 718)",
    "30 Ana abandons a film (now 160) for dinner (hunger, 718)",
  ]

  expect lines.filter(line => line.contains("starts") or line.contains("finishes"))[..12] == [
    "40 Ana starts to dine at the table for 600 s",
    "40 Ben starts to dine at the table for 600 s",
    "640 Ana finishes dinner",
    "640 Ben finishes dinner",
    "650 Ben starts to chat at the sofa for 600 s",
    "650 Cleo starts to chat at the sofa for 600 s",
    "1250 Ben finishes a chat",
    "1250 Cleo finishes a chat",
    "1260 Ana starts to watch at the TV for 600 s",
    "1260 Cleo starts to watch at the TV for 600 s",
    "1860 Ana finishes a film",
    "1860 Cleo finishes a film",
  ]
}

test "setting needs gives no switch back, and finishing a plan does" {
  var home = furnished([("bed", 1, "sleep"), ("fridge", 1, "snack")])
  offer(edit home, "a nap", [sleeping])
  offer(edit home, "a snack", [snacking])
  move_in(edit home, points(500, 0, 0))
  expect until(edit home, 15, walks: false).last()
    == "10 Ana starts to snack at the fridge for 600 s"

  home.set_needs(ana, points(500, 1000, 0))
  expect until(edit home, 35, walks: false)[0]
    == "20 Ana abandons a snack (now 245) for a nap (tiredness, 997)"

  home.set_needs(ana, points(1000, 300, 0))
  expect until(edit home, 55, walks: false)[0]
    == "40 Ana abandons a nap (now 85) for a snack (hunger, 837)"

  home.set_needs(ana, points(300, 1000, 0))
  expect until(edit home, 655, walks: false)
    == ["650 Ana finishes a snack", "650 Ana begins a nap (tiredness, 997)"]

  home.set_needs(ana, points(1000, 200, 0))
  expect until(edit home, 661, walks: false)[0]
    == "660 Ana abandons a nap (now 40) for a snack (hunger, 837)"
}

test "a plan for a need whose switch is used is passed over for the best that's allowed" {
  var home = furnished([("bed", 1, "sleep"), ("fridge", 1, "snack"), ("phone", 1, "call")])
  calling = Step { action: "call", seconds: 600, relief: Needs { loneliness: 3600 } }
  offer(edit home, "a nap", [sleeping])
  offer(edit home, "a snack", [snacking])
  offer(edit home, "a call", [calling])
  move_in(edit home, points(500, 0, 0))
  for needs in [points(0, 1000, 0), points(1000, 0, 0), points(0, 1000, 800)] {
    _ = home.advance(10)
    home.set_needs(ana, needs)
  }

  expect until(edit home, 31, walks: false)[0]
    == "30 Ana abandons a snack (now 0) for a call (loneliness, 598)"
}
