// How residents think. Those who are blocked look for a way round, everyone takes a turn to choose
// a plan, and the game is told what the idle are waiting for.

part of housemates

// Whoever has most to gain chooses first, so that the last bed goes to the most tired. Each choice
// can take places, free them or offer company, so the others then look again.
fn Home.think(edit self, edit journal: Journal) {
  claim @has_same_needs_as(old self) and @now == old @now
  claim @has_every_item_of(old self)
  claim if (old self).keeps_gatherings() { @has_settled_gatherings() }

  // These come first, so that a place that's given up is free for whoever chooses next.
  @call_off(edit journal)
  for id in 0..@residents.size { @find_way_round(id) }

  var undecided = List.filled_by(@residents.size, id => id)
  loop {
    invitees = @invitees()
    id = @keenest(undecided, invitees) else break
    @take_turn(id, invitees, edit journal)
    @call_off(edit journal)
    undecided.retain(other => other != id and not @residents[id].gathering().has(other))
  }

  for id in 0..@residents.size {
    if @residents[id].choice() is none { @residents[id].wait_for(@wish(id), edit journal) }
  }
}

// Moves a resident whose way has been blocked to a shorter route, if one is free.
fn Home.find_way_round(edit self, id: ResidentId) {
  spec was = old @residents[id]

  // No work is skipped, repeated or lost, and it's all done for the same reason. A shared step
  // stays where it is.
  claim if was.choice() is some(before) {
    @residents[id].choice() is some(choice)
      and choice.plan.has_same_work_as(before.plan)
      and choice.plan.has_same_meeting_as(before.plan)
      and choice.reason == before.reason
  }

  // A route only changes for less walking, after it's been blocked, and never during a walk.
  claim if not identical(@residents[id], was) {
    was.is_blocked()
      and was.posture is not :walking(_)
      and was.choice() is some(before)
      and @residents[id].choice() is some(choice)
      and choice.plan.walking(@apartment, was.at) < before.plan.walking(@apartment, was.at)
  }

  // Nobody is moved, or taken off the step that they're performing.
  claim @residents[id].at == was.at and @residents[id].posture == was.posture
  claim every other in 0..@residents.size {
    other == id or identical(@residents[other], old @residents[other])
  }

  claim @has_same_needs_as(old self) and @has_every_item_of(old self)
  claim if (old self).has_settled_gatherings() { @has_settled_gatherings() }

  resident = @residents[id]
  if not resident.is_blocked() or resident.posture is :walking(_) { return }

  choice = resident.choice() else return
  plan = detour(@outlook(id), choice.plan, resident.posture is :performing) else return
  @residents[id].reroute(plan)
}

// Returns which of these residents has the best new plan. A tie goes to whoever moved in first.
fn Home.keenest(self, ids: [ResidentId], invitees: [Invitee]) -> ResidentId? {
  bids = ids.filter_map(id => @next_choice(id, invitees).map(choice => (-choice.reason.score, id)))
  bids.min()?.1
}

// Has a resident begin a new plan, which breaks up any gathering that they were in.
fn Home.take_turn(edit self, id: ResidentId, invitees: [Invitee], edit journal: Journal) {
  claim @has_same_needs_as(old self) and @has_every_item_of(old self)
  claim if (old self).has_settled_gatherings() { @only_needs_call_offs() }

  // Nobody else loses a plan, and only those who were in this resident's gathering are to be called
  // off.
  claim every other, was in old @residents {
    if other != id and was.choice() is not none and not identical(@residents[other], was) {
      @residents[other].choice() == was.choice()
        and @residents[other].left_by() == id
        and (old @residents[id]).gathering().has(other)
        and @residents[id].activity() != (old @residents[id]).activity()
    }
  }

  left = copy @residents[id].gathering()
  if not @reconsider(id, invitees, edit journal) { return }

  spec begun = @residents
  @invite_guests(id, edit journal)
  spec joined = @residents
  @break_up(left, id)
  prove if (old self).has_settled_gatherings() { @only_needs_call_offs() } by {
    a_turn_keeps_step(old @residents, begun, joined, @residents, id, @apartment)
  }
}

// This is the only place where a plan is abandoned, or begun by anyone but a guest. Returns true if
// they've begun one.
fn Home.reconsider(edit self, id: ResidentId, invitees: [Invitee], edit journal: Journal) -> Bool {
  spec was = old @residents[id]
  spec outlook = (old self).outlook(id)

  // A plan is kept, unless the new one scores more by the margin, at the same moment.
  claim if was.choice() is some(before) and not identical(@residents[id], was) {
    @residents[id].choice() is some(after)
      and outlook.judge(after.plan).score >= outlook.judge(before.plan).score + max(Int(@margin), 1)
  }

  // The game is told of the switch, with the scores that decided it.
  claim if was.choice() is some(before) and not identical(@residents[id], was) {
    @residents[id].choice() is some(after)
      and journal.events.get(journal.events.size - 2) is some(event)
      and event.activity == before.plan.activity
      and event.action is :abandon(switch)
      and switch.to == after.plan.activity
      and switch.reason == outlook.judge(after.plan)
      and switch.beaten_score == outlook.judge(before.plan).score
  }

  // A new plan starts from nothing, or from where an item that was lying around has got to.
  claim if not identical(@residents[id], was) {
    @residents[id].choice() is some(after)
      and after.plan.starts_fairly(@apartment, old @clutter.items)
  }

  // After a switch they hold what the new plan needs, and nothing of the old one's.
  claim if (old self).next_choice(id, invitees) is some(choice) {
    @residents[id].choice() == choice and every object: ObjectId {
      @residents[id].reserves(object) == choice.plan.reserves(object)
    }
  }

  claim every other in 0..@residents.size {
    other == id or identical(@residents[other], old @residents[other])
  }

  claim @has_every_item_of(old self)
  claim if result {
    @can_invite(id)
      and was.posture is not :walking(_)
      and @residents[id].activity() != was.activity()
      and @residents[id].posture is not :performing
      and (was.left_by() is not none or @residents[id].left_by() is none)
  } else {
    identical(@residents, old @residents)
  }

  choice = @next_choice(id, invitees) else return false
  if @rival(id, @outlook(id)) is some(beaten) {
    switch = Switch { to: choice.plan.activity, reason: choice.reason, beaten_score: beaten.score }
    @residents[id].abandon(switch, @apartment, edit @clutter, edit journal)
  }

  // These steps make the proof that no item is lost or doubled quicker and steadier.
  spec lying = @clutter
  prove every item: ItemId {
    lying.copies(item) + @residents.sum(each => each.copies(item))
      == (old self).copies(item) + lying.issued_since(old @clutter, item)
  }

  prove if choice.plan.item is some(item) { lying.copies(item.id) == 1 }
  @residents[id].begin(choice, edit @clutter, edit journal)
  prove every item: ItemId {
    @clutter.copies(item) + @residents[id].copies(item) == lying.copies(item)
  }

  true
}

// Returns the plan that a resident would take up now, if any.
fn Home.next_choice(self, id: ResidentId, invitees: [Invitee]) -> Choice? {
  // Someone who isn't walking always gets the result of the full search.
  claim if @residents[id].posture is not :walking(_)
      and @outlook(id) returns view
      and @rival(id, view) returns held
      and best_choice(view, @clutter.items, invitees, held, @margin) returns best {
    result == best
  }

  resident = @residents[id]

  // The game only gives travel times from objects, so nobody decides between two of them.
  if resident.posture is :walking(_) { return none }

  // Nothing could displace this plan, so the search is skipped.
  if resident.choice() is not none and not resident.has_urgent_need() { return none }

  outlook = @outlook(id)
  best_choice(outlook, @clutter.items, invitees, @rival(id, outlook), @margin)
}

fn Home.rival(self, id: ResidentId, outlook: Outlook) -> Rival? {
  claim result?.activity == @residents[id].activity()

  current = try @residents[id].choice()
  Rival { activity: current.plan.activity, score: outlook.judge(current.plan).score }
}

// Returns the plan for one that an idle resident would take up if nobody else held any places.
fn Home.wish(self, id: ResidentId) -> Choice? {
  claim before best_choice(outlook: view) {
    view.has_no_false_hope(@residents[id]) and view.has_room_for_its_company()
  }

  var outlook = @outlook(id)
  for object, edit vacancy in outlook.vacancies {
    vacancy.free = @apartment.objects[object].places
    vacancy.crowded_until = 0
  }

  best_choice(outlook, @clutter.items, [], none, @margin)
}

fn Home.outlook(self, id: ResidentId) -> Outlook {
  claim result.personality == @residents[id].personality and result.levels == @residents[id].levels
  claim result.switches == @residents[id].switches
  claim result.has_no_false_hope(@residents[id]) and result.has_room_for_its_company()

  resident = @residents[id]
  Outlook {
    apartment: @apartment,
    personality: resident.personality,
    levels: resident.levels,
    at: resident.at,
    switches: resident.switches,
    vacancies: vacancies_for(id, @residents, @apartment),
    residents: @residents,
    id,
  }
}
