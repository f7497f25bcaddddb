// Someone who's let down stops counting on company that's only hoped for.

import random
import ../housemates { Home }
import ../src/apartment { Object, Step }
import ../src/needs { Needs }
import ./kit { ana, ben, furnished, move_in, offer, points, snacking, until }

// Ana is hungry and lonely, and Ben never gets lonely.
fn with_a_loner(has_phone: Bool) -> Home {
  var home = furnished([("sofa", 2, "lounge"), ("fridge", 1, "snack"), ("phone", 1, "call")])
  offer(edit home, "lounging", [Step { action: "lounge", seconds: 3600, company: 3600 }])
  offer(edit home, "a snack", [snacking])
  calling = Step { action: "call", seconds: 600, relief: Needs { loneliness: 3600 } }
  if has_phone { offer(edit home, "a phone call", [calling]) }
  move_in(edit home, points(600, 0, 1000))
  move_in(edit home, Needs {})
  home
}

test "someone who gives up on company makes a call, eats, and is then hopeful again" {
  var home = with_a_loner(has_phone: true)
  expect until(edit home, 86_400, walks: false) == [
    "0 Ana begins lounging (loneliness, 987)",
    "10 Ana starts to lounge at the sofa for 3600 s",
    "1660 Ana abandons lounging (now 737) for a phone call (loneliness, 837)",
    "1660 Ana begins a phone call (loneliness, 837)",
    "1670 Ana starts to call at the phone for 600 s",
    "2270 Ana finishes a phone call",
    "2270 Ana begins a snack (hunger, 359)",
    "2280 Ana starts to snack at the fridge for 600 s",
    "2880 Ana finishes a snack",
    "2880 Ana begins lounging (loneliness, 159)",
    "2890 Ana starts to lounge at the sofa for 3600 s",
    "6490 Ana finishes lounging",
    "6490 Ana begins a phone call (loneliness, 159)",
    "6500 Ana starts to call at the phone for 600 s",
    "7100 Ana finishes a phone call",
  ]

  expect home.status(ana).needs == Needs {}
}

test "someone who's let down eats, and only goes back for company that's planned" {
  var home = with_a_loner(has_phone: false)
  expect until(edit home, 9005, walks: false) == [
    "0 Ana begins lounging (loneliness, 987)",
    "10 Ana starts to lounge at the sofa for 3600 s",
    "3610 Ana finishes lounging",
    "3610 Ana begins a snack (hunger, 359)",
    "3620 Ana starts to snack at the fridge for 600 s",
    "4220 Ana finishes a snack",
    "4220 Ana begins lounging (loneliness, 987)",
    "4230 Ana starts to lounge at the sofa for 3600 s",
    "7830 Ana finishes lounging",
  ]

  home.set_needs(ben, points(0, 0, 600))
  expect until(edit home, 20_000, walks: false) == [
    "9010 Ben begins lounging (loneliness, 359)",
    "9010 Ana begins lounging (loneliness, 1000)",
    "9010 Ana starts to lounge at the sofa for 3600 s",
    "9020 Ben starts to lounge at the sofa for 3600 s",
    "12610 Ana finishes lounging",
    "12620 Ben finishes lounging",
  ]

  expect home.status(ana).needs == Needs {} and home.status(ben).needs == Needs {}
}

// The snack is worth having until hunger is down to about 320, so that takes two at most.
test "however tempting company is, someone who never gets any still eats" (seed: u32) {
  var rng = random.new(seed)
  var home = furnished([("sofa", 2, "0"), ("bench", 3, "1"), ("fridge", 1, "snack")])
  for _ in 0..=rng.below(3) {
    steps = List.filled_by(1 + rng.below(2), _ => Step {
      action: "{rng.below(2)}",
      seconds: u32(1 + rng.below(300)),
      company: u16(rng.below(65536)),
    })

    offer(edit home, "hanging about", steps)
  }

  offer(edit home, "a snack", [snacking])
  move_in(edit home, points(u16(rng.below(1001)), 0, u16(rng.below(1001))))

  // Her housemate either never gets lonely, or is locked out.
  yard = home.add_object(Object { name: "yard", places: 0, offers: [] }, [86_400; 4])
  if rng.below(2) == 0 {
    move_in(edit home, Needs {})
  } else {
    move_in(edit home, points(0, 0, 1000), at: yard)
  }

  _ = home.advance(5000)
  expect home.status(ana).needs.hunger <= 320
}
