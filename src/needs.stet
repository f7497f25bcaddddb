// Hunger, tiredness and loneliness, and how they rise and fall.

pub type Need = hunger | tiredness | loneliness

// A number for each need: either points, or points per hour.
pub data Needs { hunger: u16 = 0, tiredness: u16 = 0, loneliness: u16 = 0 }

// A need goes from 0 points, when it's met, up to this.
export const max_points = 1000

// A level is kept in 3,600ths of a point, so that a rate in points per hour is also its exact
// change in one second.
pub const parts_per_point = 3600
pub const max_level = max_points * parts_per_point

pub type Level = Int where 0 <= it <= max_level
pub data Levels { hunger: Level, tiredness: Level, loneliness: Level }

pub fn Needs.of(self, need: Need) -> Int {
  match need {
    :hunger => @hunger
    :tiredness => @tiredness
    :loneliness => @loneliness
  }
}

pub fn Levels.of(self, need: Need) -> Level {
  match need {
    :hunger => @hunger
    :tiredness => @tiredness
    :loneliness => @loneliness
  }
}

pub spec fn Levels.are_exactly(self, points: Needs) -> Bool {
  every need: Need { @of(need) == points.of(need) * parts_per_point }
}

// Returns none if a need is over `max_points`.
pub fn Levels.from_points(points: Needs) -> Levels? {
  Levels {
    hunger: try Level.of(Int(points.hunger) * parts_per_point),
    tiredness: try Level.of(Int(points.tiredness) * parts_per_point),
    loneliness: try Level.of(Int(points.loneliness) * parts_per_point),
  }
}

// Rounds down to whole points.
pub fn Levels.points(self) -> Needs {
  Needs {
    hunger: u16(@hunger / parts_per_point),
    tiredness: u16(@tiredness / parts_per_point),
    loneliness: u16(@loneliness / parts_per_point),
  }
}

// Returns the levels one second later. `company` is further relief for loneliness. A need stops at
// either end of its range.
pub fn Levels.after_second(self, growth: Needs, relief: Needs, company: u16) -> Levels {
  claim every need: Need {
    eased = relief.of(need) + if need is :loneliness { Int(company) } else { 0 }
    result.of(need) == min(max(@of(need) + growth.of(need) - eased, 0), max_level)
  }

  Levels {
    hunger: (@hunger + growth.hunger - relief.hunger).clamp(0, max_level),
    tiredness: (@tiredness + growth.tiredness - relief.tiredness).clamp(0, max_level),
    loneliness: (@loneliness + growth.loneliness - relief.loneliness - company).clamp(0, max_level),
  }
}
