// Chooses the guests for a shared step.

import ./apartment { Apartment }
import ./events { ResidentId }
import ./plans { Plan, are_distinct }
import ./resident { Choice, Resident }
import ./scoring { Outlook, judge_share }

// An idle resident, and the score of the plan for one that they'd begin now, if any.
pub data Invitee { id: ResidentId, best_alone: Int? }

// The plan has its people, who are this host and idle housemates.
pub spec fn has_guests(
  plan: Plan,
  host: ResidentId,
  residents: [Resident],
  apartment: Apartment,
) -> Bool {
  plan.has_its_people(apartment)
    and (plan.gathering.is_empty() or plan.gathering[0] == host)
    and every id in plan.gathering { id == host or is_idle(residents, id) }
}

spec fn is_idle(residents: [Resident], id: ResidentId) -> Bool {
  0 <= id < residents.size and residents[id].choice() is none
}

// Returns the host's plan with the keenest of the willing guests, or none if there are too few.
pub fn with_guests(outlook: Outlook, take plan: Plan, invitees: [Invitee]) -> Plan? {
  claim if result is some(hosted) {
    identical(hosted, Plan { ..old plan, gathering: hosted.gathering })
  }

  claim if result is some(hosted) and outlook.apartment.activities[hosted.activity].people > 1 {
    has_guests(hosted, outlook.id, outlook.residents, outlook.apartment)
  }

  people = outlook.apartment.activities[plan.activity].people
  plan.gathering = [outlook.id]
  for guest in willing_guests(outlook, plan, invitees) {
    if plan.gathering.size < people { plan.gathering.push_unique(guest) }
  }

  if plan.gathering.size == people { plan } else { none }
}

// Returns those who'd come, keenest first. A tie goes to whoever moved in first.
fn willing_guests(outlook: Outlook, plan: Plan, invitees: [Invitee]) -> List<ResidentId> {
  claim every id in result { is_idle(outlook.residents, id) }

  var bids = List<(Int, ResidentId)>()
  for invitee in invitees {
    guest = outlook.residents[invitee.id]
    if invitee.id == outlook.id or guest.choice() is not none { continue }

    score = invitation(guest, outlook.residents[outlook.id], plan, outlook.apartment).reason.score
    has_better = invitee.best_alone is some(alone) and alone > score
    if 2 * score > guest.personality.laziness and not has_better { bids.push((-score, invitee.id)) }
  }

  bids.sorted().map(bid => bid.1)
}

// Returns an idle guest's part in a host's plan. They score it as if it began once they and the
// host could both be there, whoever else is coming.
pub fn invitation(guest: Resident, host: Resident, plan: Plan, apartment: Apartment) -> Choice {
  claim result.plan.is_share_of(plan)

  leg = plan.last_leg()
  wait = max(guest.ready_in(leg.object, apartment), plan.lead_time(apartment, host.at))
  Choice {
    plan: Plan { activity: plan.activity, legs: [leg], gathering: plan.gathering },
    reason: judge_share(guest, leg, wait),
  }
}
