// What it means that a gathering keeps together. Only claims use this file.

part of housemates

// Everyone in a gathering that's still on agrees about its shared step, down to the second.
spec fn are_in_step(residents: [Resident]) -> Bool {
  every id, resident in residents {
    if resident.meeting() is some(meeting) {
      meeting.people.has(id) and every other in meeting.people {
        0 <= other < residents.size and residents[other].meeting() == meeting
      }
    }
  }
}

// Anyone who still has the plan of a gathering that's off is finishing a walk. With
// `may_be_due`, they may instead be standing, about to be called off.
spec fn only_walks_are_left(residents: [Resident], may_be_due: Bool) -> Bool {
  every resident in residents {
    resident.left_by() is none
      or (resident.choice() is not none and resident.posture is :walking(_))
      or (resident.choice() is not none and resident.posture is :standing and may_be_due)
  }
}

// This holds between seconds. News makes everyone think, which calls off those who have arrived.
spec fn Home.keeps_gatherings(self) -> Bool {
  are_in_step(@residents) and only_walks_are_left(@residents, @has_news)
}

// This holds just before anyone who's due is called off.
spec fn Home.only_needs_call_offs(self) -> Bool {
  are_in_step(@residents) and only_walks_are_left(@residents, true)
}

// This holds whenever anyone chooses, and during each second.
spec fn Home.has_settled_gatherings(self) -> Bool {
  are_in_step(@residents) and only_walks_are_left(@residents, false)
}

// These guests have taken up their part in the host's plan, and nobody else has changed.
spec fn have_joined(
  before: [Resident],
  after: [Resident],
  guests: [ResidentId],
  host: ResidentId,
) -> Bool {
  hosted = before.get(host)?.choice()?.plan else return false
  after.size == before.size and every id, resident in after {
    if id != host and guests.has(id) {
      resident.choice() is some(choice)
        and choice.plan.is_share_of(hosted)
        and resident.posture is not :performing
        and resident.left_by() == before[id].left_by()
    } else {
      identical(resident, before[id])
    }
  }
}

// These residents know who has left and have stopped work, and nobody else has changed.
spec fn have_heard(
  before: [Resident],
  after: [Resident],
  told: [ResidentId],
  leaver: ResidentId,
) -> Bool {
  after.size == before.size and every id, resident in after {
    if id != leaver and told.has(id) {
      resident.left_by() == leaver
        and resident.choice() == before[id].choice()
        and resident.posture is not :performing
    } else {
      identical(resident, before[id])
    }
  }
}

spec fn is_called_off_if_due(before: Resident, after: Resident) -> Bool {
  if before.left_by() is none or before.posture is :walking(_) { return identical(after, before) }
  after.choice() is none and after.left_by() is none
}

// A turn ends one gathering and makes another, and nobody but this resident is in both.
proof fn a_turn_keeps_step(
  before: [Resident],
  begun: [Resident],
  joined: [Resident],
  after: [Resident],
  id: ResidentId,
  apartment: Apartment,
) {
  require 0 <= id < before.size and begun.size == before.size
  require are_in_step(before) and only_walks_are_left(before, false)
  require before[id].left_by() is none
    and begun[id].left_by() is none
    and begun[id].posture is not :performing
  require every other, was in before { other == id or identical(begun[other], was) }
  require begun[id].choice() is some(choice) and has_guests(choice.plan, id, begun, apartment)
  require have_joined(begun, joined, begun[id].gathering(), id)
  require have_heard(joined, after, before[id].gathering(), id)
  claim are_in_step(after) and only_walks_are_left(after, true)
}

// Whoever performs a shared step has all of its people performing it too, each in a place of their
// own.
pub proof fn nobody_shares_a_step_alone(home: Home, id: ResidentId) {
  require 0 <= id < home.residents.size and home.keeps_gatherings()

  spec resident = home.residents[id]

  claim if resident.posture is :performing
      and resident.choice()?.plan is some(plan)
      and home.apartment.activities.get(plan.activity) is some(activity)
      and activity.people > 1
      and plan.legs[0].step == activity.steps.size - 1 {
    plan.gathering.size == activity.people
      and are_distinct(plan.gathering)
      and plan.gathering.has(id)
      and every other_id in plan.gathering {
        home.residents.get(other_id) is some(other)
          and other.activity() == plan.activity
          and other.current_leg() == plan.legs[0]
          and other.at == resident.at
          and other.reserves(resident.at)
      }
  }
}

// Whoever works, waits or holds a place for a shared activity is either walking, or has all of its
// people still in it.
pub proof fn nobody_is_stood_up(home: Home, id: ResidentId) {
  require 0 <= id < home.residents.size and home.has_settled_gatherings()

  spec resident = home.residents[id]

  claim if resident.posture is not :walking(_) and resident.choice()?.plan is some(plan) {
    plan.has_its_people(home.apartment) and every other_id in plan.gathering {
      home.residents.get(other_id)?.choice()?.plan is some(theirs)
        and theirs.activity == plan.activity
        and theirs.has_same_meeting_as(plan)
    }
  }
}
