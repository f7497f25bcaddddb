// The home that the tests of gatherings share. Every walk in it takes 10 seconds.

import ../housemates { Home, Newcomer }
import ../src/apartment { Activity, Mess, Object, Step }
import ../src/needs { Needs }
import ../src/scoring { Personality }

pub const door = 0
pub const sofa = 1
pub const stove = 2
pub const dining_table = 3
pub const bed = 4

pub const ana = 0
pub const ben = 1
pub const cleo = 2

// `people` is for the chat, and `places` is for the sofa.
pub fn lounge(people: u16 = 2, places: u16 = 2) -> Home {
  var home = Home.new(100)
  objects = [
    Object { name: "door", places: 0, offers: [] },
    Object { name: "sofa", places, offers: ["chat"] },
    Object { name: "stove", places: 1, offers: ["cook"] },
    Object { name: "table", places: 2, offers: ["eat"] },
    Object { name: "bed", places: 1, offers: ["sleep"] },
  ]

  for id, object in objects { _ = home.add_object(object, List.filled(id, u32(10))) }

  wash = Step { action: "wash", seconds: 60 }
  chore = home.add_activity(Activity { name: "washing up", steps: [wash], is_chore: true })

  chat = Step { action: "chat", seconds: 600, company: 3600 }
  _ = home.add_activity(Activity { name: "a chat", steps: [chat], people })

  cook = Step { action: "cook", seconds: 100, if_interrupted: "half-cooked dinner" }
  eat = Step { action: "eat", seconds: 600, relief: Needs { hunger: 3600 } }
  leaves = Mess { name: "dish", chore }
  _ = home.add_activity(Activity { name: "dinner", steps: [cook, eat], leaves, people: 2 })

  sleep = Step { action: "sleep", seconds: 600, relief: Needs { tiredness: 6000 } }
  _ = home.add_activity(Activity { name: "a nap", steps: [sleep] })
  home
}

pub fn move_in(edit home: Home, name: Str, at: Int, needs: Needs) {
  personality = Personality { growth: Needs {}, laziness: 100, urgent_at: 750, tidiness: 100 }
  _ = home.add_resident(Newcomer { name, personality, needs, at })
}

// Ana is about to ask Ben for a chat.
pub fn before_a_chat(people: u16 = 2, places: u16 = 2) -> Home {
  var home = lounge(people, places)
  move_in(edit home, "Ana", sofa, Needs { loneliness: 600 })
  move_in(edit home, "Ben", door, Needs { loneliness: 300 })
  home
}

// Ana is about to cook for Ben.
pub fn before_dinner() -> Home {
  var home = lounge()
  move_in(edit home, "Ana", stove, Needs { hunger: 600 })
  move_in(edit home, "Ben", door, Needs { hunger: 400 })
  home
}

// Advances to this time, and returns what happened in English.
pub fn until(edit home: Home, time: Int) -> List<Text> {
  events = home.advance(u32(time - home.time()))
  events.map(event => "{event.time} {home.explain(event)}")
}
