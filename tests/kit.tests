// The kit for tests of a whole home. A test takes a ready-made home or has one `furnished`, has
// residents `move_in`, and reads what they do with `until`.

import ../housemates { Home, Newcomer }
import ../src/apartment { Activity, Mess, Object, ObjectId, Step }
import ../src/events { Event, ResidentId }
import ../src/needs { Needs }
import ../src/scoring { Personality }

// ---- Making a home ----

pub const door = 0

// Returns a home with a door, which has no places, and then these objects. Each is given as its
// name, its places and the actions that it offers, with spaces between. Every walk takes as long.
pub fn furnished(furniture: [(Str, u16, Str)], walk: u32 = 10, margin: u16 = 100) -> Home {
  var home = Home.new(margin)
  _ = home.add_object(Object { name: "door", places: 0, offers: [] }, [])
  for earlier, (name, places, actions) in furniture {
    object = Object { name, places, offers: actions.words().map(action => copy action) }
    _ = home.add_object(object, List.filled(earlier + 1, walk))
  }

  home
}

pub fn offer(edit home: Home, name: Str, steps: [Step], people: u16 = 1) {
  _ = home.add_activity(Activity { name, steps, people })
}

pub const sleeping = Step { action: "sleep", seconds: 600, relief: Needs { tiredness: 6000 } }
pub const eating = Step { action: "eat", seconds: 600, relief: Needs { hunger: 3600 } }
pub const gobbling = Step { action: "eat", seconds: 60, relief: Needs { hunger: 36_000 } }
pub const snacking = Step { ..eating, action: "snack" }
pub const chatting = Step { action: "chat", seconds: 600, company: 3600 }

// ---- Moving in ----

// Residents are named in the order that they move in.
const names: List<Text> = ["Ana", "Ben", "Cleo", "Dev", "Eve"]
pub const ana = 0
pub const ben = 1
pub const cleo = 2

// Their needs only change when a test or a step changes them.
pub const steady = Personality { growth: Needs {}, laziness: 100, urgent_at: 750, tidiness: 100 }

// They bother with plans that are worth half as much. The tests in the flat are worked out for
// them.
pub const eager = Personality { ..steady, laziness: 50 }

pub fn points(hunger: u16, tiredness: u16, loneliness: u16) -> Needs {
  Needs { hunger, tiredness, loneliness }
}

pub fn move_in(
  edit home: Home,
  needs: Needs,
  personality: Personality = steady,
  at: ObjectId = door,
) {
  _ = home.add_resident(Newcomer { name: names[head_count(home)], personality, needs, at })
}

fn head_count(home: Home) -> Int {
  var count = 0
  loop {
    _ = home.status(count) catch _ { return count }
    count += 1
  }
}

// ---- Reading events ----

// Advances to this time, and returns a line for each event. `of` keeps just one resident's, and
// `walks: false` leaves the walks out.
pub fn until(edit home: Home, time: Int, of: ResidentId? = none, walks: Bool = true) -> List<Text> {
  home.advance(u32(time - home.time()))
    .filter(event => of is none or event.resident == of)
    .filter(event => walks or event.action is not :walk(_))
    .map(event => "{event.time} {home.explain(event)}{details(event)}")
}

// Returns what `explain` leaves out about a step or an item.
fn details(event: Event) -> Text {
  match event.action {
    :perform(task) => " for {task.seconds} s"
    :pick_up(item) | :put_down(item) | :use_up(item) => " (item {item.id})"
    else => ""
  }
}

// ---- Ready-made homes ----

const basics: List<(Str, u16, Str)> = [
  ("fridge", 1, "fetch"),
  ("stove", 1, "cook"),
  ("table", 2, "eat"),
  ("bed", 1, "sleep"),
]

pub const fridge = 1
pub const stove = 2
pub const dining_table = 3
pub const bed = 4

pub const dinner = 0
pub const sleep = 1

// A home for quick plans that are for one, with just the basics. Every walk takes 5 seconds.
pub fn flat(margin: u16 = 100) -> Home {
  var home = furnished(basics, walk: 5, margin: margin)
  offer(edit home, "dinner", [
    Step { action: "fetch", seconds: 10, makes: "ingredients" },
    Step { action: "cook", seconds: 100, if_interrupted: "half-cooked meal", makes: "hot meal" },
    Step { ..gobbling, if_interrupted: "half-eaten meal" },
  ])

  offer(edit home, "sleep", [Step { ..sleeping, seconds: 1000, relief: Needs { tiredness: 3600 } }])
  home
}

pub const sink = 5
pub const dish = Mess { name: "dirty dish", chore: 2 }

// Adds washing up to the flat, and a snack that leaves a dish and is quicker than dinner.
pub fn flat_with_sink(wash_seconds: u32 = 100) -> Home {
  var home = flat()
  _ = home.add_object(Object { name: "sink", places: 1, offers: ["wash"] }, [5; 5])

  wash = Step { action: "wash", seconds: wash_seconds, if_interrupted: "soapy dish" }
  _ = home.add_activity(Activity {
    name: "washing up",
    steps: [wash],
    is_chore: true,
    tidying: 200,
  })

  _ = home.add_activity(Activity { name: "a snack", steps: [gobbling], leaves: dish })
  home
}

pub const sofa = 5

// A home for gatherings, with the basics and a sofa. Every walk takes 10 seconds. `people` is for
// the chat, `places` is for the sofa, and `diners` is for dinner.
pub fn lounge(people: u16 = 2, places: u16 = 2, diners: u16 = 2) -> Home {
  var home = furnished(basics + [("sofa", places, "chat")])
  wash = Step { action: "wash", seconds: 60 }
  chore = home.add_activity(Activity { name: "washing up", steps: [wash], is_chore: true })
  offer(edit home, "a chat", [chatting], people)

  cook = Step { action: "cook", seconds: 100, if_interrupted: "half-cooked dinner" }
  leaves = Mess { name: "dish", chore }
  _ = home.add_activity(Activity { name: "dinner", steps: [cook, eating], leaves, people: diners })
  offer(edit home, "a nap", [sleeping])
  home
}

// Ana is in the lounge, and about to ask Ben for a chat.
pub fn before_a_chat(people: u16 = 2, places: u16 = 2) -> Home {
  var home = lounge(people, places)
  move_in(edit home, Needs { loneliness: 600 }, at: sofa)
  move_in(edit home, Needs { loneliness: 300 })
  home
}

// Ana is in the lounge, and about to cook for Ben.
pub fn before_dinner() -> Home {
  var home = lounge()
  move_in(edit home, Needs { hunger: 600 }, at: stove)
  move_in(edit home, Needs { hunger: 400 })
  home
}
