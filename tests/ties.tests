// What a resident does when two plans are as good as each other.

import ../src/apartment { Activity, Mess, Object, Step }
import ../src/needs { Needs }
import ./kit { ana, bed, ben, dinner, door, eager, flat, fridge, move_in, offer, sleep, until }

const tired = Needs { tiredness: 700 }
const lie_down = Step { action: "sleep", seconds: 1000, relief: Needs { tiredness: 3600 } }

test "between equal activities, the one that was added first wins" {
  var home = flat()
  _ = home.add_activity(Activity { name: "doze", steps: [lie_down] })
  move_in(edit home, tired, eager)
  _ = home.advance(1)
  expect home.status(ana).activity == sleep
}

test "an item that's lying around wins a tie, even with an earlier activity" {
  var home = flat()
  doze = home.add_activity(Activity { name: "doze", steps: [lie_down] })
  pillow = home.add_mess(Mess { name: "pillow", chore: doze }, door)
  move_in(edit home, tired, eager)
  _ = home.advance(1)
  expect home.status(ana).activity == doze and home.status(ana).carrying == pillow
}

test "between equal items, the one that has lain longest wins" {
  var home = flat()
  doze = home.add_activity(Activity { name: "doze", steps: [lie_down] })
  first = home.add_mess(Mess { name: "cushion", chore: doze }, door)
  _ = home.add_mess(Mess { name: "pillow", chore: sleep }, door)
  move_in(edit home, tired, eager)
  _ = home.advance(1)
  expect home.status(ana).carrying == first
}

test "between equal objects, the one that was added first wins" {
  var home = flat()
  _ = home.add_object(Object { name: "futon", places: 1, offers: ["sleep", "fetch"] }, [5; 5])
  move_in(edit home, tired, eager)
  move_in(edit home, Needs { hunger: 700 }, eager)
  _ = home.advance(1)
  expect home.status(ana).reservations == [bed]
  expect home.status(ben).activity == dinner and home.status(ben).at == fridge
}

test "between equal motives, hunger comes first, and then tiredness" {
  var home = flat()
  relief = Needs { hunger: 3600, tiredness: 3600, loneliness: 3600 }
  offer(edit home, "a holiday", [Step { ..lie_down, relief }])
  (hunger, motive) = each((u16(700), "hunger"), (u16(0), "tiredness"))
  move_in(edit home, Needs { hunger, tiredness: 700, loneliness: 700 }, eager)
  expect until(edit home, 1, of: ana)[0].starts_with("0 Ana begins a holiday ({motive}, ")
}
