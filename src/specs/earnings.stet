// What it means that nobody benefits from a step that they didn't perform, in terms of the game's
// own activities. Only claims use this file.

part of housemates

// Everyone has lived one second. Their needs have grown, less what they earned in it, and anyone
// who was performing has a second less to do.
spec fn Home.is_a_second_after(self, before: Home) -> Bool {
  @residents.size == before.residents.size
    and every id, resident in @residents { before.has_lived_a_second(id, resident) }
}

spec fn Home.has_lived_a_second(self, id: ResidentId, after: Resident) -> Bool {
  was = @residents.get(id) else return false
  after.work_left() == was.work_left() - Int(was.posture is :performing) and every need: Need {
    level = was.levels.of(need) + was.personality.growth.of(need) - @earnings(id, need)
    after.levels.of(need) == min(max(level, 0), max_level)
  }
}

// The points per hour that a resident gets for what they're doing.
spec fn Home.earnings(self, id: ResidentId, need: Need) -> Int {
  step = @step_of(id) else return 0
  step.relief.of(need)
    + if need is :loneliness and @has_company(id) { Int(step.company) } else { 0 }
}

// Someone else is performing a sociable step at the same object.
spec fn Home.has_company(self, id: ResidentId) -> Bool {
  resident = @residents.get(id) else return false
  any other_id, other in @residents {
    other_id != id and other.at == resident.at and (@step_of(other_id)?.company else 0) > 0
  }
}

// The step that a resident is performing, if they're at an object that offers it.
spec fn Home.step_of(self, id: ResidentId) -> Step? {
  resident = try @residents.get(id)
  plan = try resident.choice()?.plan
  activity = try @apartment.activities.get(plan.activity)
  step = try activity.steps.get(plan.legs[0].step)
  is_at_it = resident.posture is :performing and @apartment.offers(resident.at, step.action)
  if is_at_it { step } else { none }
}

spec fn Home.has_same_needs_as(self, before: Home) -> Bool {
  @residents.size == before.residents.size and every id, resident in @residents {
    resident.levels == before.residents[id].levels
      and resident.personality == before.residents[id].personality
  }
}

// The home as it will be once everyone has chosen and set out. A claim can't call `get_ready`
// itself, since that edits the home.
fn Home.once_ready(self, journal: Journal) -> Home {
  var home = copy self, notes = copy journal
  home.get_ready(edit notes)
  home
}

// A head count finds company just when someone else is there.
proof fn counting_heads_is_fair(home: Home, id: ResidentId, sociable_at: [ObjectId]) {
  require 0 <= id < home.residents.size
  require sociable_at == home.residents.filter_map(resident => resident.socializing_at())
  claim every need: Need {
    has_company =
      home.residents[id].socializing_at() is some(here) and sociable_at.count(at => at == here) >= 2
    home.residents[id].earned_relief(need, has_company) == home.earnings(id, need)
  }

  prove every other_id, other in home.residents {
    other.socializing_at()
      == if (home.step_of(other_id)?.company else 0) > 0 { other.at } else { none }
  }

  if home.residents[id].socializing_at() is some(here) {
    heads_at(home.residents, here)
    prove (sociable_at.count(at => at == here) >= 2) == home.has_company(id)
  }
}

proof fn heads_at(residents: [Resident], here: ObjectId) {
  claim residents.filter_map(resident => resident.socializing_at()).count(at => at == here)
    == residents.count(resident => resident.socializing_at() == here)

  if residents.size > 0 { heads_at(residents[..residents.size - 1], here) }
}
