// What a plan is worth to a resident.

import ./apartment { Activity, Apartment, ObjectId }
import ./events { ResidentId }
import ./needs { Level, Levels, Need, Needs, max_level, parts_per_point }
import ./plans { Leg, Plan, Span }
import ./resident { Resident }
import ./vacancies { Vacancy, others_ready }

pub data Personality {
  // The points per hour that each need rises by.
  growth: Needs,
  // A plan has to score more than this to be worth starting.
  laziness: u16,
  // A need is urgent from this many points. A plan is only ever abandoned for an urgent need, and
  // only once for each need until a plan is finished.
  urgent_at: u16,
  // How much they care about clearing items away, as a percentage of an activity's `tidying`.
  tidiness: u16,
}

// What a plan is mainly for. An urgent need comes before whatever else it does.
pub type Motive = hunger | tiredness | loneliness | tidiness

// Why a plan is worth doing. A score of 1000 is worth as much as meeting, at once, a need that
// couldn't be worse.
pub data Reason { motive: Motive, score: Int }

// What a resident knows when they weigh up their plans.
pub data Outlook {
  apartment: read Apartment,
  personality: Personality,
  levels: Levels,
  at: ObjectId,
  // The needs that they've switched for since they last finished a plan.
  switches: [Motive],
  // One for each object.
  vacancies: List<Vacancy>,
  // Everyone in the home, and which of them this is.
  residents: [Resident],
  id: ResidentId,
}

// Someone who's let down counts on just the company that a housemate has planned.
pub spec fn Outlook.has_no_false_hope(self, resident: Resident) -> Bool {
  not resident.is_let_down or every vacancy in @vacancies { vacancy.visitors_from is none }
}

// Company is only expected where there's room for two.
pub spec fn Outlook.has_room_for_its_company(self) -> Bool {
  every object, vacancy in @vacancies { @apartment.places(object) >= 2 or vacancy.is_solitary() }
}

// Returns the worth of what's left of a plan. The plan that's under way is scored like any other.
pub fn Outlook.judge(self, plan: Plan) -> Reason {
  stays = plan.stays(@apartment, @at, others_ready(@id, plan, @residents, @apartment))
  var tally = Tally.new(@personality, @levels), walking_left = plan.walking(@apartment, @at)
  for at, leg in plan.legs {
    // Choosing a step commits them to the walking after it, so that's added to the wait.
    walking_left -= plan.walk_before(at, @apartment, @at)
    company_seconds = if plan.is_shared(at) {
      Int(leg.seconds_left)
    } else {
      @vacancies[leg.object].likely_company(stays[at])
    }

    tally.add_step(leg, company_seconds, stays[at].from + walking_left)
  }

  tally.reason(@tidying_worth(plan, stays))
}

// Returns the worth of a shared step to a guest who'd begin it after this wait. Its company is
// certain, so it doesn't matter what anyone else has planned.
pub fn judge_share(guest: Resident, leg: Leg, wait: Int) -> Reason {
  var tally = Tally.new(guest.personality, guest.levels)
  tally.add_step(leg, company_seconds: leg.seconds_left, wait: wait)
  tally.reason(tidying: 0)
}

// Being rid of an item is discounted by the time that it takes, so a chore that's been started is
// worth more than a new one.
fn Outlook.tidying_worth(self, plan: Plan, stays: [Span]) -> Int {
  if plan.item is none { return 0 }

  worth = @personality.worth_of_tidying(@apartment.activities[plan.activity])
  discounted(worth, stays[stays.size - 1].until)
}

// Returns a score that no plan for this activity can exceed, without finding a route.
pub fn Outlook.best_possible(self, activity: Activity) -> Int {
  @personality.worth_of_tidying(activity) + Need.all.sum(need => {
    helps = activity.steps.any(step => {
      step.relief.of(need) > @personality.growth.of(need)
        or (need is :loneliness and step.company > 0)
    })

    if helps { discomfort(@levels.of(need)) } else { 0 }
  })
}

// A plan's score, as it's added up a step at a time.
type Tally {
  personality: Personality,
  levels: Levels,
  // For each need, its level after the steps so far, and what those steps are worth.
  eased_levels: [Int; 3],
  worth: [Int; 3] = [0; 3],
}

fn Tally.new(personality: Personality, levels: Levels) -> Tally {
  Tally { personality, levels, eased_levels: [levels.hunger, levels.tiredness, levels.loneliness] }
}

// Adds the discomfort that a step would remove, discounted by the wait until it starts.
fn Tally.add_step(edit self, leg: Leg, company_seconds: Int, wait: Int) {
  for at, need in Need.all {
    level = @eased_levels[at]
    lower = max(level - @personality.fall(leg, need, company_seconds), 0)
    @worth[at] += discounted(discomfort(level) - discomfort(lower), wait)
    @eased_levels[at] = lower
  }
}

// Returns the total, with what the plan is worth for tidying.
fn Tally.reason(self, tidying: Int) -> Reason {
  parts = [
    Reason { motive: :hunger, score: @worth[Int(Need.hunger)] },
    Reason { motive: :tiredness, score: @worth[Int(Need.tiredness)] },
    Reason { motive: :loneliness, score: @worth[Int(Need.loneliness)] },
    Reason { motive: :tidiness, score: tidying },
  ]

  Reason { motive: @main_motive(parts), score: parts.sum(part => part.score) }
}

// Urgent needs come first if they'd make the plan worth starting by themselves. Otherwise a plan
// that also did more for something else couldn't interrupt anything.
fn Tally.main_motive(self, parts: [Reason]) -> Motive {
  urgent = parts.filter(part => @personality.is_urgent(@levels, part.motive))
  contenders = if urgent.sum(part => part.score) > @personality.laziness {
    urgent[..]
  } else {
    parts
  }

  contenders.max_by(part => part.score)?.motive else panic("some part adds to the score")
}

fn Personality.worth_of_tidying(self, activity: Activity) -> Int {
  Int(activity.tidying) * @tidiness / 100
}

pub fn Personality.is_urgent(self, levels: Levels, motive: Motive) -> Bool {
  level = match motive {
    :hunger => levels.hunger
    :tiredness => levels.tiredness
    :loneliness => levels.loneliness
    :tidiness => return false
  }

  level >= Int(@urgent_at) * parts_per_point
}

// Returns how far a need would fall during a step. Relief only counts once it outruns the need's
// growth, or a hungry resident would go to bed because sleep slows hunger down.
fn Personality.fall(self, leg: Leg, need: Need, company_seconds: Int) -> Int {
  fall = (leg.relief.of(need) - @growth.of(need)) * leg.seconds_left
  max(if need is :loneliness { fall + leg.company * company_seconds } else { fall }, 0)
}

// Goes from 0 to 1000 with the square of the level, so that the worst need counts for most.
fn discomfort(level: Level) -> Int { level * level / (max_level * parts_per_point) }

// Something that's this many seconds away is worth half as much.
const patience = 3600

fn discounted(worth: Int, wait: Int) -> Int { worth * patience / (patience + wait) }
