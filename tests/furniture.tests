// More furniture to choose from can't leave a resident worse off. This compares homes with each
// other, so unlike the referee, it assumes nothing about how a route is chosen.

import random
import ../housemates { Home }
import ../src/apartment { Activity, Mess, Object, Step }
import ../src/needs { Needs }
import ../src/scoring { Personality }
import ./kit { door, eager, move_in }

const seats: List<Int> = [1, 2, 3, 4]

// Returns the score of what a newcomer begins, or 0, in a random home where they can only eat at
// these seats. Their housemates have chores at the seats, and some of those are sociable.
fn first_score(seed: u32, tables: [Int]) -> Int {
  var rng = random.new(seed), home = Home.new(0)
  _ = home.add_object(Object { name: "kitchen", places: 9, offers: ["cook"] }, [])
  for id in seats {
    offers: List<Text> = if tables.has(id) { ["sit {id}", "eat"] } else { ["sit {id}"] }
    seat = Object { name: "seat", places: u16(1 + rng.below(3)), offers }
    _ = home.add_object(seat, List.filled_by(id, _ => u32(rng.below(3) * rng.below(500))))
  }

  cook = Step { action: "cook", seconds: u32(20 + rng.below(400)) }
  housemates = rng.below(5)
  for _ in 0..housemates {
    seconds = u32(20 + rng.below(900))
    sit = Step { action: "sit {seats[rng.below(4)]}", seconds, company: u16(rng.below(2)) }
    steps = [cook, sit][rng.below(2)..]
    chore = home.add_activity(Activity { name: "", steps, is_chore: true, tidying: 900 })
    _ = home.add_mess(Mess { name: "", chore }, door)
    move_in(edit home, Needs {}, eager)
  }

  _ = home.advance(10)
  eat = Step { action: "eat", seconds: 600, relief: Needs { hunger: 3600 }, company: 3600 }
  _ = home.add_activity(Activity { name: "meal", steps: [cook, eat][rng.below(2)..] })
  needs = Needs { hunger: u16(rng.below(1001)), loneliness: u16(rng.below(1001)) }
  move_in(edit home, needs, Personality { ..eager, tidiness: 0 }, at: rng.below(5))

  newcomer = housemates  // Ids count up from 0.
  events = home.advance(1)
  events.first_where(event => event.resident == newcomer and event.action is :begin)?.reason.score
    else 0
}

test "a resident with a choice of tables does as well as with the best one alone" (seed: u32) {
  expect first_score(seed, seats) == seats.map(seat => first_score(seed, [seat])).max()
}
