// Chooses the guests for a shared step.

import ./apartment { Apartment }
import ./events { ResidentId }
import ./plans { Plan }
import ./resident { Choice, Resident }
import ./scoring { Outlook }

// An idle resident, and the score of the plan for one that they'd begin now, if any.
pub data Invitee { id: ResidentId, best_alone: Int? }

// Returns the host's plan with the keenest of the willing guests, or none if there are too few.
pub fn with_guests(outlook: Outlook, take plan: Plan, invitees: [Invitee]) -> Plan? {
  people = outlook.apartment.activities[plan.activity].people
  plan.gathering = [outlook.id]
  for guest in willing_guests(outlook, plan, invitees) {
    if plan.gathering.size < people { plan.gathering.push_unique(guest) }
  }

  if plan.gathering.size == people { plan } else { none }
}

// Returns those who'd come, keenest first. A tie goes to whoever moved in first.
fn willing_guests(outlook: Outlook, plan: Plan, invitees: [Invitee]) -> List<ResidentId> {
  var bids = List<(Int, ResidentId)>()
  for invitee in invitees {
    if invitee.id == outlook.id { continue }
    guest = outlook.residents[invitee.id]
    score = invitation(guest, outlook.residents[outlook.id], plan, outlook.apartment).reason.score
    has_better = invitee.best_alone is some(alone) and alone > score
    if 2 * score > guest.personality.laziness and not has_better { bids.push((-score, invitee.id)) }
  }

  bids.sorted().map(bid => bid.1)
}

// Returns a guest's part in a host's plan. They score it as if it began once they and the host
// could both be there, whoever else is coming.
pub fn invitation(guest: Resident, host: Resident, plan: Plan, apartment: Apartment) -> Choice {
  // A shared step's company is certain, so it doesn't matter what anyone else has planned.
  outlook = Outlook {
    apartment,
    personality: guest.personality,
    levels: guest.levels,
    at: guest.at,
    vacancies: [],
  }

  share = Plan { activity: plan.activity, legs: [plan.last_leg()], gathering: plan.gathering }
  Choice { reason: outlook.judge_from(share, plan.lead_time(apartment, host.at)), plan: share }
}
