// The largest and the emptiest things that a game can pass in.

import ../housemates { Home }
import ../src/apartment { Activity, Mess, Object, Step }
import ../src/needs { Needs }
import ../src/scoring { Personality }
import ./kit { ana, eager, flat, move_in, until }

const most = Needs { hunger: 65535, tiredness: 65535, loneliness: 65535 }
const desperate = Needs { hunger: 1000, tiredness: 1000, loneliness: 1000 }

test "the largest times, rates and counts don't overflow" {
  seconds: u32 = each(1, 0xffff_ffff)
  var home = Home.new(each(0, 65535))
  near = home.add_object(Object { name: "", places: 65535, offers: ["a"] }, [])
  far = home.add_object(Object { name: "", places: 65535, offers: ["b"] }, [0xffff_ffff])

  steps = List.filled_by(1000, at => {
    Step { action: if at % 2 == 0 { "a" } else { "b" }, seconds, relief: most, company: 65535 }
  })

  epic = home.add_activity(Activity { name: "", steps, tidying: 65535 })
  _ = home.add_mess(Mess { name: "", chore: epic }, near)

  personality = Personality { growth: Needs {}, laziness: 0, urgent_at: 0, tidiness: 65535 }
  for _ in 0..2 { move_in(edit home, desperate, personality, at: near) }

  // Nobody chooses so much walking, but it can come upon them once they've begun.
  expect home.advance(20) == []
  walks: [u32; 2] = [0, 0xffff_ffff]
  for walk in walks {
    home.set_travel(near, far, walk)
    home.set_travel(far, near, walk)
    _ = home.advance(20)
    expect home.status(0).activity == epic and home.status(1).activity == epic
  }
}

test "time passes in a home with nobody in it, and advancing by nothing does nothing" {
  var home = Home.new(0)
  expect home.advance(100) == [] and home.time() == 100

  home = flat()
  move_in(edit home, desperate, eager)
  expect home.advance(0) == [] and home.time() == 0
}

test "an activity that no furniture offers is neither chosen nor waited for" {
  var home = flat()
  swim = Step { action: "swim", seconds: 60, relief: most }
  _ = home.add_activity(Activity { name: "swim", steps: [swim] })
  move_in(edit home, Needs { loneliness: 1000 }, eager)
  expect until(edit home, 100, of: ana) == []
}

test "a resident whose needs are never urgent always finishes" {
  var home = flat()
  move_in(edit home, Needs { hunger: 300 }, Personality { ..eager, urgent_at: 1001 })
  _ = home.advance(50)
  home.set_needs(ana, Needs { tiredness: 1000 })
  expect until(edit home, 185, of: ana).last() == "185 Ana finishes dinner"
}

test "the longest wait for a host doesn't overflow, and the largest party is just never held" {
  var home = Home.new(0)
  hall = home.add_object(Object { name: "", places: 65535, offers: ["a"] }, [])
  kitchen = home.add_object(Object { name: "", places: 1, offers: ["b"] }, [1])
  steps = [
    Step { action: "b", seconds: 5 },
    Step { action: "a", seconds: 0xffff_ffff, relief: most, company: 65535 },
  ]
  _ = home.add_activity(Activity { name: "", steps, people: 65535 })
  feast = home.add_activity(Activity { name: "", steps, people: 2 })
  for _ in 0..2 { move_in(edit home, desperate, eager) }

  _ = home.advance(2)
  home.set_travel(kitchen, hall, 0xffff_ffff)
  _ = home.advance(20)
  expect home.status(0).activity == feast and home.status(1).activity == feast
}
