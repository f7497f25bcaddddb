// How a gathering runs, in the order that things happen. A host picks guests from the `invitees`,
// as invitations.stet says, and `invite_guests` gives each their part. They `meet` for the shared
// step. If one of them leaves, `break_up` tells the rest, and `call_off` ends their plans.

part of housemates

// Returns everyone whom a host could ask.
fn Home.invitees(self) -> List<Invitee> {
  var invitees = List<Invitee>()
  if @apartment.activities.all(activity => activity.people == 1) { return invitees }

  for id, resident in @residents {
    if resident.choice() is not none { continue }
    invitees.push(Invitee { id, best_alone: @next_choice(id, [])?.reason.score })
  }

  invitees
}

// Any guests of this resident's plan are idle, and there's a place left for each.
spec fn Home.can_invite(self, id: ResidentId) -> Bool {
  plan = @residents.get(id)?.choice()?.plan else return false
  object = plan.last_leg().object
  has_guests(plan, id, @residents, @apartment)
    and holders(@residents, object) + plan.gathering.size - 1 <= @apartment.places(object)
}

// Gives each guest their part in the plan that this resident has just begun.
fn Home.invite_guests(edit self, id: ResidentId, edit journal: Journal) {
  proved require @can_invite(id)
  claim @has_same_needs_as(old self) and @has_every_item_of(old self)
  claim have_joined(old @residents, @residents, (old @residents[id]).gathering(), id)

  host = copy @residents[id]
  choice = host.choice() else return
  for asked, guest in choice.plan.gathering {
    invariant have_joined(old @residents, @residents, choice.plan.gathering[..asked], id)

    invariant every object: ObjectId {
      joined = if object == choice.plan.last_leg().object { max(asked - 1, 0) } else { 0 }
      holders(@residents, object) == holders(old @residents, object) + joined
    }

    if guest == id { continue }
    share = invitation(@residents[guest], host, choice.plan, @apartment)
    host.invite(guest, edit journal)
    @residents[guest].join(share, edit journal)
  }
}

// Starts each shared step whose people are all ready. Anyone else who's ready waits.
fn Home.meet(edit self, edit journal: Journal) {
  claim @has_same_needs_as(old self) and @has_every_item_of(old self)
  claim if (old self).has_settled_gatherings() { @has_settled_gatherings() }

  if not @residents.any(resident => resident.is_ready_to_share()) { return }

  // This is read before anyone starts, since they're then no longer standing ready.
  is_ready = @residents.map(resident => resident.is_ready_to_share())
  for id, edit resident in @residents {
    invariant every done in 0..id {
      @residents[done].meeting()
          == if (old @residents[done]).meeting() is some(meeting) {
            Meeting {
              ..meeting,
              is_under_way: meeting.is_under_way
                or every other in meeting.people { is_ready.get(other) == true },
            }
          } else {
            none
          }
        or not are_in_step(old @residents)
    }

    if is_ready[id] {
      resident.meet(resident.gathering().all(other => is_ready[other]), edit journal)
    }
  }
}

// Tells the rest of a gathering who has left it.
fn Home.break_up(edit self, gathering: [ResidentId], leaver: ResidentId) {
  claim @has_same_needs_as(old self) and @has_every_item_of(old self)
  claim have_heard(old @residents, @residents, gathering, leaver)

  for other in gathering {
    if other != leaver { @residents[other].note_leaver(leaver) }
  }
}

// Ends the plan of everyone whose gathering someone has left, unless they have a walk to finish.
fn Home.call_off(edit self, edit journal: Journal) {
  claim @has_same_needs_as(old self) and @has_every_item_of(old self)
  claim if (old self).only_needs_call_offs() { @has_settled_gatherings() }
  claim every id, was in old @residents { is_called_off_if_due(was, @residents[id]) }

  for id, edit resident in @residents {
    invariant every done in 0..id { is_called_off_if_due(old @residents[done], @residents[done]) }

    if resident.left_by() is not none and resident.posture is not :walking(_) {
      resident.call_off(@apartment, edit @clutter, edit journal)
    }
  }
}

// The list of its people is enough to tell a gathering by, since they can't all be asked again
// until the last of them is out of it.
fn Home.still_gathered(self, gathering: [ResidentId]) -> List<ResidentId> {
  gathering.filter(id => @residents[id].gathering() == gathering)
}
