// Walking counts against a plan, even if it comes after the steps that do any good.

import ../src/apartment { Step }
import ../src/needs { Needs }
import ./kit { eating, furnished, move_in, offer, points, snacking, until }

const sink = 3

// Returns what hungry Ana begins and finishes, if every walk to the sink takes this long.
fn with_sink_at(seconds: u32) -> List<Text> {
  var home = furnished([("table", 1, "eat"), ("fridge", 1, "snack"), ("sink", 1, "rinse")])
  offer(edit home, "a meal", [eating, Step { action: "rinse", seconds: 30 }])
  offer(edit home, "a snack", [Step { ..snacking, relief: Needs { hunger: 3000 } }])
  move_in(edit home, points(600, 0, 0))
  for from in 0..sink { home.set_travel(from, sink, seconds) }
  until(edit home, 1000, walks: false).filter(line => not line.contains("starts"))
}

test "a snack beats a meal that ends a long way off" {
  expect with_sink_at(each(86_400, 600))
    == ["0 Ana begins a snack (hunger, 349)", "610 Ana finishes a snack"]
}

test "a short walk at the end takes a little off a meal" {
  expect with_sink_at(10) == ["0 Ana begins a meal (hunger, 358)", "650 Ana finishes a meal"]
}

// Returns the score of a tour of four objects with these walks, or none if Ana doesn't set out.
fn score_of_tour(reliefs: [Needs; 4], walks: [u32]) -> Int? {
  var home = furnished([("", 1, "0"), ("", 1, "1"), ("", 1, "2"), ("", 1, "3")])
  steps = List.filled_by(4, at => Step { action: "{at}", seconds: 60, relief: reliefs[at] })
  offer(edit home, "a tour", steps)
  move_in(edit home, points(1000, 900, 800))
  for from, seconds in walks { home.set_travel(from, from + 1, seconds) }
  home.advance(1).first()?.reason.score
}

test "a plan is worth no more for having its walking later" (reliefs: [Needs; 4], walks: [u16; 4]) {
  all_at_first: [u32; 4] = [u32(walks.sum(seconds => Int(seconds))), 0, 0, 0]
  expect score_of_tour(reliefs, walks.map(seconds => u32(seconds)))
    == score_of_tour(reliefs, all_at_first)
}
