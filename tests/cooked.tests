// What's left by a step that's finished, but makes nothing.

import ../housemates { Home }
import ../src/apartment { Step }
import ../src/items { Item, Progress }
import ../src/needs { Needs }
import ../src/scoring { Personality }
import ./kit { ana, eating, furnished, move_in, offer, sleeping, steady, until }

// The stove here does the fridge's job too, so these homes have no fridge.
const stove = 1
const dining_table = 2

const fetch = Step { action: "fetch", seconds: 20, makes: "ingredients" }
const cook = Step { action: "cook", seconds: 100, if_interrupted: "half-cooked meal" }

// Ana is at the stove, and about to begin a dinner that has these steps before she eats.
fn about_to_cook(steps: [Step]) -> Home {
  var home = furnished([("stove", 1, "fetch cook"), ("table", 1, "eat"), ("bed", 1, "sleep")])
  offer(edit home, "dinner", steps + [eating])
  offer(edit home, "a nap", [sleeping])
  move_in(edit home, Needs { hunger: 500 }, Personality { ..steady, tidiness: 0 }, at: stove)
  home
}

// She's done 100 seconds of these steps, and drops dinner for a nap as she gets to the table.
fn dropped_at_the_table(steps: [Step]) -> Home {
  var home = about_to_cook(steps)
  _ = home.advance(105)
  home.set_needs(ana, Needs { hunger: 500, tiredness: 1000 })
  expect until(edit home, 720, of: ana).last_items(4) == [
    "110 Ana begins a nap (tiredness, 997)",
    "110 Ana walks to the bed",
    "120 Ana starts to sleep at the bed for 600 s",
    "720 Ana finishes a nap",
  ]
  home
}

fn meal(name: Str, step: Int) -> Item {
  Item { id: 0, name, at: dining_table, activity: 0, progress: Progress { step } }
}

test "a meal is left when its cooking is finished, and is eaten without being cooked again" {
  var home = dropped_at_the_table([cook])
  expect home.items() == [meal("half-cooked meal", 1)]
  expect until(edit home, 1330, of: ana) == [
    "720 Ana begins dinner (hunger, 249)",
    "720 Ana walks to the table",
    "730 Ana picks up the half-cooked meal (item 0)",
    "730 Ana starts to eat at the table for 600 s",
    "1330 Ana is done with the half-cooked meal (item 0)",
    "1330 Ana finishes dinner",
  ]
}

test "finished cooking doesn't turn back into ingredients" {
  home = dropped_at_the_table([fetch, Step { ..cook, seconds: 80 }])
  expect home.items() == [meal("half-cooked meal", 2)]
}

test "what a finished step makes comes before its `if_interrupted`" {
  home = dropped_at_the_table([fetch, Step { ..cook, seconds: 80, makes: "hot meal" }])
  expect home.items() == [meal("hot meal", 2)]
}

test "cooking that names no item leaves nothing, and is done again" {
  var home = dropped_at_the_table([Step { ..cook, if_interrupted: none }])
  expect home.items() == []
  lines = until(edit home, 1440, of: ana)
  expect lines.has("730 Ana starts to cook at the stove for 100 s")
    and lines.last() == "1440 Ana finishes dinner"
}

// Each pair says whether a step has an `if_interrupted`, and whether it has a `makes`.
test "once dinner would leave an item, it leaves one at any later time" (names: [(Bool, Bool); 3]) {
  steps = names.map(((has_half, has_whole)) => Step {
    action: "cook",
    seconds: 20,
    if_interrupted: if has_half { "half" } else { none },
    makes: if has_whole { "whole" } else { none },
  })

  // She thinks every 10 seconds. She cooks until 60, and eats from 70 until 670.
  var home = about_to_cook(steps), has_left_one = false
  for _ in 0..66 {
    _ = home.advance(10)
    var dropped = copy home
    dropped.set_needs(ana, Needs { tiredness: 1000 })
    expect dropped.advance(1).any(event => event.action is :abandon(_))

    items = dropped.items()
    has_left_one = has_left_one or not items.is_empty()
    if not has_left_one { continue }

    now = home.time()
    expect items.map(item => 20 * item.progress.step + item.progress.seconds_done)
      == [if now <= 60 { now } else { now - 10 }]
  }

  expect has_left_one == names.any(((has_half, has_whole)) => has_half or has_whole)
}
