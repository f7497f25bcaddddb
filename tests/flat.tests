// A small flat that the tests share. Every walk in it takes 5 seconds.

import ../housemates { Home, Newcomer }
import ../src/apartment { Activity, Object, Step }
import ../src/events { Event, ResidentId }
import ../src/needs { Needs }
import ../src/scoring { Personality }

pub const door = 0
pub const fridge = 1
pub const stove = 2
pub const dining_table = 3
pub const bed = 4

pub const dinner = 0
pub const sleep = 1

// Their needs only change when a test or a step changes them.
pub const steady = Personality { growth: Needs {}, laziness: 50, urgent_at: 750, tidiness: 100 }

pub fn flat(margin: u16 = 100) -> Home {
  var home = Home.new(margin)
  objects = [
    Object { name: "door", places: 0, offers: [] },
    Object { name: "fridge", places: 1, offers: ["fetch"] },
    Object { name: "stove", places: 1, offers: ["cook"] },
    Object { name: "table", places: 2, offers: ["eat"] },
    Object { name: "bed", places: 1, offers: ["sleep"] },
  ]

  for id, object in objects { _ = home.add_object(object, List.filled(id, u32(5))) }

  _ = home.add_activity(Activity {
    name: "dinner",
    steps: [
      Step { action: "fetch", seconds: 10, makes: "ingredients" },
      Step { action: "cook", seconds: 100, if_interrupted: "half-cooked meal", makes: "hot meal" },
      Step {
        action: "eat",
        seconds: 60,
        relief: Needs { hunger: 36_000 },  // That's 10 points a second.
        if_interrupted: "half-eaten meal",
      },
    ],
  })

  _ = home.add_activity(Activity {
    name: "sleep",
    steps: [Step { action: "sleep", seconds: 1000, relief: Needs { tiredness: 3600 } }],
  })

  home
}

pub fn move_in(edit home: Home, needs: Needs, personality: Personality = steady) -> ResidentId {
  home.add_resident(Newcomer { name: "Ann", personality, needs, at: door })
}

// Returns a short line for each of a resident's events, as "TIME ACTION".
pub fn story(events: [Event], resident: ResidentId) -> List<Text> {
  events.filter(event => event.resident == resident).map(event => {
    action = match event.action {
      :begin => "begin {event.activity} for {event.reason.motive}"
      :walk(walk) => "walk to {walk.to}"
      :perform(task) => "step {task.step} at {task.object} for {task.seconds}"
      :pick_up(item) => "pick up {item.name} {item.id}"
      :put_down(item) => "put down {item.name} {item.id} at {item.at}"
      :use_up(item) => "use up {item.id}"
      :wait => "wait for {event.activity}"
      :invite(guest) => "invite {guest}"
      :wait_for_others => "wait for others"
      :call_off(leaver) => "call off for {leaver}"
      :finish => "finish"
      :abandon(switch) => "abandon {switch.beaten_score} for {switch.reason.score}"
    }

    "{event.time} {action}"
  })
}
