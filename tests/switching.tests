// When a plan is abandoned, and what that frees.

import random
import ../housemates { Home }
import ../src/apartment { Activity, Mess, Step }
import ../src/needs { Needs }
import ../src/scoring { Personality }
import ./kit {
  ana, bed, ben, cleo, dining_table, dinner, eager, flat, fridge, gobbling, move_in, sleep, until,
}

// Ana has 70 seconds of cooking left, and the rest of her dinner scores 470.
fn cooking(margin: u16 = 100, personality: Personality = eager) -> Home {
  var home = flat(margin)
  move_in(edit home, Needs { hunger: 700 }, personality)
  _ = home.advance(50)
  home
}

test "a plan is abandoned for one that wins by exactly the margin, and not by less" {
  exhausted = Needs { hunger: 700, tiredness: 800 }
  var home = cooking(margin: 169)
  home.set_needs(ana, exhausted)
  expect until(edit home, 51, of: ana) == [
    "50 Ana leaves the half-cooked meal at the stove (item 0)",
    "50 Ana abandons dinner (now 470) for sleep (tiredness, 639)",
    "50 Ana begins sleep (tiredness, 639)",
    "50 Ana walks to the bed",
  ]

  home = cooking(margin: 170)
  home.set_needs(ana, exhausted)
  expect until(edit home, 51, of: ana) == []
}

test "with no margin, a tie still changes nothing" {
  var home = cooking(margin: 0, personality: Personality { ..eager, urgent_at: 0 })
  home.set_needs(ana, Needs { hunger: 700, tiredness: 687 })  // Sleep scores 470 too.
  expect until(edit home, 51, of: ana) == []

  home = cooking(margin: 0, personality: Personality { ..eager, urgent_at: 0 })
  home.set_needs(ana, Needs { hunger: 700, tiredness: 688 })
  expect until(edit home, 51, of: ana)[1]
    == "50 Ana abandons dinner (now 470) for sleep (tiredness, 472)"
}

test "a plan is only abandoned for a need that's urgent" {
  var home = cooking()
  home.set_needs(ana, Needs { tiredness: 749, loneliness: 1000 })
  _ = home.advance(10)
  expect home.status(ana).activity == dinner

  home.set_needs(ana, Needs { tiredness: 750 })
  _ = home.advance(10)
  expect home.status(ana).activity == sleep
}

test "an abandoned plan's places go to whoever was waiting" {
  var home = cooking()
  move_in(edit home, Needs { hunger: 700 }, eager)
  expect until(edit home, 60, of: ben) == ["50 Ben is waiting for a turn at dinner (hunger, 463)"]

  home.set_needs(ana, Needs { tiredness: 1000 })
  _ = home.advance(10)
  expect home.status(ana).reservations == [bed] and home.status(ben).activity == dinner
}

test "a plan is kept if the better one has nowhere free" {
  var home = cooking()
  move_in(edit home, Needs { tiredness: 500 }, eager)
  _ = home.advance(10)
  home.set_needs(ana, Needs { tiredness: 1000 })
  expect until(edit home, 80, of: ana) == []
}

test "a walk is finished before the plan is abandoned" {
  var home = flat()
  home.set_travel(0, 1, 25)
  move_in(edit home, Needs { hunger: 700 }, eager)
  _ = home.advance(1)
  home.set_needs(ana, Needs { tiredness: 1000 })
  expect until(edit home, 26, of: ana)[0]
    == "25 Ana abandons dinner (now 0) for sleep (tiredness, 998)"
}

test "a sleeper wakes when hunger gets urgent, and keeps only the rest they had" {
  var home = flat()
  move_in(
    edit home,
    Needs { tiredness: 900 },
    Personality { ..eager, growth: Needs { hunger: 3600 } },
  )
  _ = home.advance(751)
  status = home.status(ana)
  expect status.activity == dinner and status.needs.tiredness == 900 - 745
}

test "a meal isn't abandoned for a fresh one of the same" {
  var home = cooking()
  _ = home.advance(130)
  home.set_needs(ana, Needs { hunger: 1000 })
  expect until(edit home, 185, of: ana) == ["185 Ana finishes dinner"]
}

test "places that are freed go to whoever gains most, and not to whoever was about to choose" {
  var home = cooking()
  move_in(edit home, Needs { hunger: 700 }, eager)
  move_in(edit home, Needs { hunger: 400, tiredness: 300 }, eager)
  home.set_needs(ana, Needs { tiredness: 1000 })
  _ = home.advance(1)
  expect home.status(ben).activity == dinner and home.status(cleo).activity is none
}

// Ana is in bed, too far from the fridge to cook.
fn in_bed(personality: Personality = eager) -> Home {
  var home = flat()
  home.set_travel(bed, fridge, 86_400)
  move_in(edit home, Needs { tiredness: 400 }, personality)
  _ = home.advance(10)
  home
}

test "a starving sleeper gets up for a pie, even if they'd also love to tidy it away" {
  var home = in_bed()
  pie = home.add_activity(Activity { name: "pie", steps: [gobbling], is_chore: true, tidying: 700 })
  _ = home.add_mess(Mess { name: "pie", chore: pie }, dining_table)
  home.set_needs(ana, Needs { hunger: 750, tiredness: 400 })
  expect until(edit home, 11, of: ana).has("10 Ana begins pie (hunger, 1226)")
}

// Says whether Ana gets up for a snack that's on the table.
fn gets_up_for(relief: Needs, tidying: u16, needs: Needs, personality: Personality) -> Bool {
  var home = in_bed(personality)
  eat = Step { action: "eat", seconds: 60, relief }
  snack = home.add_activity(Activity { name: "snack", steps: [eat], is_chore: true, tidying })
  _ = home.add_mess(Mess { name: "snack", chore: snack }, dining_table)
  home.set_needs(ana, needs)
  _ = home.advance(1)
  home.status(ana).activity == snack
}

test "a plan that wins on urgent needs alone still wins if it does more good" (seed: u32) {
  var rng = random.new(seed)
  levels = List.filled_by(3, _ => u16(rng.below(1001)))
  rates = List.filled_by(3, _ => u16(rng.below(65536)))
  personality = Personality {
    ..eager,
    laziness: u16(rng.below(150)),
    urgent_at: u16(rng.below(900)),
  }

  urgent_rates =
    List.filled_by(3, at => if levels[at] >= personality.urgent_at { rates[at] } else { 0 })

  needs = needs_of(levels)
  if gets_up_for(needs_of(urgent_rates), 0, needs, personality) {
    expect gets_up_for(needs_of(rates), u16(rng.below(1500)), needs, personality)
  }
}

fn needs_of(numbers: [u16]) -> Needs {
  Needs { hunger: numbers[0], tiredness: numbers[1], loneliness: numbers[2] }
}
