// Going round a way that the game has blocked.

import ../housemates { Home }
import ../src/apartment { Activity, Mess, Object, Step }
import ../src/needs { Needs }
import ../src/scoring { Personality, Reason }
import ./kit { ana, ben, fridge, furnished, move_in, offer, steady, stove, until }

const spare_stove = 3
const a_day = 86_400

// They leave any chore to a housemate.
const untidy = Personality { ..steady, tidiness: 0 }

// Ana is at the fridge, and about to begin a meal. `places` is for the fridge and the first stove.
fn kitchen(places: u16 = 1) -> Home {
  var home = furnished([("fridge", places, "fetch"), ("stove", places, "cook")], walk: 5)
  _ = home.add_object(Object { name: "spare stove", places: 1, offers: ["cook"] }, [6; 3])

  fetch = Step { action: "fetch", seconds: 100 }
  cook = Step { action: "cook", seconds: 600, relief: Needs { hunger: 3600 } }
  offer(edit home, "a meal", [fetch, cook])
  move_in(edit home, Needs { hunger: 900 }, untidy, at: fridge)
  home
}

// Ben is about to begin a chore at the spare stove.
fn kitchen_with_chore(seconds: u32) -> Home {
  var home = kitchen()
  steps = [Step { action: "cook", seconds }]
  chore = home.add_activity(Activity { name: "chore", steps, is_chore: true, tidying: 300 })
  _ = home.add_mess(Mess { name: "mess", chore }, spare_stove)
  move_in(edit home, Needs {}, at: spare_stove)
  home
}

// Changes a walk at 50 seconds, and lets one more pass.
fn change_walk(edit home: Home, from: Int, to: Int, seconds: u32) {
  _ = home.advance(50)
  home.set_travel(from, to, seconds)
  _ = home.advance(1)
}

test "a cook whose way is blocked goes to the spare stove, as part of the same plan" {
  var home = kitchen()
  expect until(edit home, 50)
    == ["0 Ana begins a meal (hunger, 699)", "0 Ana starts to fetch at the fridge for 100 s"]
  expect home.status(ana).reservations == [fridge, stove]

  home.set_travel(fridge, stove, a_day)
  expect until(edit home, 51) == [] and home.status(ana).reservations == [fridge, spare_stove]
  expect until(edit home, 706) == [
    "100 Ana walks to the spare stove",
    "106 Ana starts to cook at the spare stove for 600 s",
    "706 Ana finishes a meal",
  ]
}

test "a plan keeps its motive and score by its new route" {
  var home = kitchen()
  var events = home.advance(50)
  home.set_travel(fridge, stove, a_day)
  events.append(home.advance(656))
  expect events.map(event => event.reason) == List.filled(5, Reason { motive: :hunger, score: 699 })
}

test "a route is kept if the other is only as short" {
  var home = kitchen()
  change_walk(edit home, fridge, stove, 6)
  expect until(edit home, 706, of: ana)[1..]
    == ["106 Ana starts to cook at the stove for 600 s", "706 Ana finishes a meal"]
}

test "a route is kept if only the way back is blocked" {
  var home = kitchen()
  change_walk(edit home, stove, fridge, a_day)
  expect until(edit home, 705, of: ana)[1..]
    == ["105 Ana starts to cook at the stove for 600 s", "705 Ana finishes a meal"]
}

test "a blocked cook keeps looking, and takes the spare stove when it comes free" {
  var home = kitchen_with_chore(80)
  change_walk(edit home, fridge, stove, a_day)
  expect home.status(ana).reservations == [fridge, stove]
  _ = home.advance(30)
  expect home.status(ana).reservations == [fridge, spare_stove]
  expect until(edit home, 706, of: ana).last() == "706 Ana finishes a meal"
}

test "with no shorter route free they take the long walk, and aren't called back" {
  var home = kitchen_with_chore(200)
  change_walk(edit home, fridge, stove, a_day)
  expect until(edit home, 300, of: ana) == ["100 Ana walks to the stove"]
  expect home.status(ana).posture == :walking(a_day - 200)
  expect home.status(ana).reservations == [stove]
}

test "the spare stove goes to whoever moved in first, and not to the hungrier" {
  var home = kitchen(places: 2)
  move_in(edit home, Needs { hunger: 950 }, untidy, at: fridge)
  change_walk(edit home, fridge, stove, a_day)
  expect home.status(ana).reservations == [fridge, spare_stove]
  expect home.status(ben).reservations == [fridge, stove]

  expect until(edit home, 706) == [
    "100 Ana walks to the spare stove",
    "100 Ben walks to the stove",
    "106 Ana starts to cook at the spare stove for 600 s",
    "706 Ana finishes a meal",
  ]

  expect home.status(ben).posture == :walking(a_day - 606)
}

test "a plan that was never blocked keeps its route, even if a shorter one opens up" {
  var home = kitchen()
  change_walk(edit home, fridge, spare_stove, 1)
  (from, to, seconds) = each((fridge, stove, 5), (fridge, stove, 4), (fridge, fridge, a_day))
  home.set_travel(from, to, u32(seconds))
  _ = home.advance(10)
  expect home.status(ana).reservations == [fridge, stove]
}

test "lengthening a walk that's under way doesn't block the plan" {
  var home = kitchen()
  _ = home.advance(102)
  home.set_travel(fridge, stove, a_day)
  expect until(edit home, 705, of: ana)
    == ["105 Ana starts to cook at the stove for 600 s", "705 Ana finishes a meal"]
}

test "a step that's being performed stays where it is, though another fridge is better placed" {
  var home = kitchen_with_chore(200)
  _ = home.add_object(Object { name: "pantry", places: 1, offers: ["fetch"] }, [5, 1, 5, 5])
  change_walk(edit home, fridge, stove, a_day)
  expect home.status(ana).reservations == [fridge, stove]
}

test "a stove that's given up is free for a housemate in the same second" {
  var home = kitchen()
  _ = home.advance(50)
  steps = [Step { action: "cook", seconds: 60, relief: Needs { hunger: 36_000 } }]
  _ = home.add_activity(Activity { name: "snack", steps })
  move_in(edit home, Needs { hunger: 1000 }, untidy, at: spare_stove)
  home.set_travel(fridge, stove, a_day)
  expect until(edit home, 51, of: ben)
    == ["50 Ben begins snack (hunger, 838)", "50 Ben walks to the stove"]
}

test "a cook goes back to the first stove if its door opens again" {
  var home = kitchen()
  change_walk(edit home, fridge, stove, a_day)
  home.set_travel(fridge, stove, 5)
  _ = home.advance(10)
  expect home.status(ana).reservations == [fridge, stove]
}
