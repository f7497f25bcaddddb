// Walking counts against a plan, even if it comes after the steps that do any good.

import ../src/apartment { Step }
import ./studio { diary, offer, points, settle, snacking, studio }

const sink = 3

// Returns what hungry Ana begins and finishes, if every walk to the sink takes this long.
fn with_sink_at(seconds: u32) -> List<Text> {
  var home = studio([("table", 1, "eat"), ("fridge", 1, "snack"), ("sink", 1, "rinse")])
  eating = Step { ..snacking(), action: "eat" }
  offer(edit home, "a meal", [eating, Step { action: "rinse", seconds: 30 }])
  offer(edit home, "a snack", [snacking(3000)])
  settle(edit home, [points(600, 0, 0)])
  for from in 0..sink { home.set_travel(from, sink, seconds) }
  diary(edit home, 1000).filter(line => not line.contains("starts"))
}

test "a snack beats a meal that ends a long way off" {
  expect with_sink_at(each(86_400, 600))
    == ["0 Ana begins a snack (hunger, 349)", "610 Ana finishes a snack"]
}

test "a short walk at the end takes a little off a meal" {
  expect with_sink_at(10) == ["0 Ana begins a meal (hunger, 358)", "650 Ana finishes a meal"]
}
