// Builds small homes a piece at a time. Every walk in them takes 10 seconds.

import ../housemates { Home }
import ../src/apartment { Activity, Object, Step }
import ../src/needs { Needs }
import ./lounge { door, move_in, until }

// Returns a home with a door, and then these objects, each as its name, places and action.
pub fn studio(furniture: [(Str, u16, Str)]) -> Home {
  var home = Home.new(100)
  _ = home.add_object(Object { name: "door", places: 0, offers: [] }, [])
  for earlier, (name, places, action) in furniture {
    object = Object { name, places, offers: [copy action] }
    _ = home.add_object(object, List.filled(earlier + 1, u32(10)))
  }

  home
}

pub fn offer(edit home: Home, name: Str, steps: [Step], people: u16 = 1) {
  _ = home.add_activity(Activity { name, steps, people })
}

pub fn sleeping() -> Step {
  Step { action: "sleep", seconds: 600, relief: Needs { tiredness: 6000 } }
}

pub fn snacking(hunger: u16 = 3600) -> Step {
  Step { action: "snack", seconds: 600, relief: Needs { hunger } }
}

pub fn points(hunger: u16, tiredness: u16, loneliness: u16) -> Needs {
  Needs { hunger, tiredness, loneliness }
}

// Ana, Ben and Cleo move in at the door, or as many of them as there are needs for.
pub fn settle(edit home: Home, household: [Needs]) {
  for id, needs in household { move_in(edit home, ["Ana", "Ben", "Cleo"][id], door, needs) }
}

// Advances to this time, and returns what happened in English, apart from the walks.
pub fn diary(edit home: Home, time: Int) -> List<Text> {
  until(edit home, time).filter(line => not line.contains(" walks to "))
}
