// Residents of a shared apartment who look after themselves.

part src/earnings, src/gatherings, src/inventory

import ./src/apartment { Activity, ActivityId, Apartment, Mess, Object, ObjectId, Step }
import ./src/events { Event, Journal, ResidentId, Switch }
import ./src/invitations { Invitee, has_guests, invitation }
import ./src/items { Clutter, Item, ItemId }
import ./src/narration { narrate }
import ./src/needs { Levels, Need, Needs, max_level }
import ./src/planner { Rival, best_choice, detour }
import ./src/plans { are_distinct }
import ./src/problems { Problem }
import ./src/resident { Choice, Meeting, Posture, Resident, a_second_into }
import ./src/scoring { Outlook, Personality }
import ./src/vacancies { holders, vacancies_for }

// Residents think again whenever anyone ends a walk or a step, and otherwise this often.
export const seconds_between_thoughts = 10

// An apartment and everyone who lives in it.
pub type Home {
  margin: u16,
  apartment: Apartment,
  residents: List<Resident> = [],
  clutter: Clutter,
  now: Int = 0,
  has_news: Bool = false,
}
  // No object has more reservations than places.
  claim every object: ObjectId { holders(@residents, object) <= @apartment.places(object) }
  // Every plan is made of the game's own steps, at objects that offer them.
  claim every resident in @residents { resident.follows(@apartment) }
  // Objects and activities stay as the game gave them.
  claim every pub method except [add_object, set_places] {
    @apartment.objects == old @apartment.objects
  }
  claim every pub method except [add_activity] {
    @apartment.activities == old @apartment.activities
  }
  // No item is ever in two places, or in two plans.
  claim every id: ItemId { @copies(id) <= Int(id < @clutter.next_id) }
  // Only time can take an item away.
  claim every pub method except [advance] { @has_every_item_of(old self) }
  // Only time, or the game's own story, changes anyone's needs.
  claim every pub method except [advance, set_needs] {
    every id, was in old @residents { @residents.get(id)?.levels == was.levels }
  }
  // The margin stays as the game set it, and only time changes what anyone is doing.
  claim every pub method { @margin == old @margin }
  claim every pub method except [advance] {
    every id, was in old @residents { @residents.get(id)?.choice == was.choice }
  }
  // Each gathering keeps together, until someone leaves it.
  claim every pub method {
    if (old self).keeps_gatherings() { @keeps_gatherings() }
  }

// The harm that reservations are there to prevent: more bodies at work on an object than fit.
pub proof fn no_object_is_overcrowded(home: Home, object: ObjectId) {
  claim home.residents.count(resident => resident.posture is :performing and resident.at == object)
    <= home.apartment.places(object)
}

// Someone who's moving in. `at` is the object where they start.
pub data Newcomer { name: Text, personality: Personality, needs: Needs, at: ObjectId }

// How a resident is right now.
pub data Status {
  needs: Needs,
  // Where they are, or where they're walking to.
  at: ObjectId,
  posture: Posture,
  activity: ActivityId?,
  // Each object where they hold a place.
  reservations: List<ObjectId>,
  // The item that they've picked up.
  carrying: ItemId?,
  // Who's still in their gathering, themselves included: the host, and then the guests as invited.
  gathering: List<ResidentId>,
}

// Makes an empty home. A plan has to score at least `margin` more than the one that's under way to
// replace it.
export fn Home.new(margin: u16) -> Home {
  claim result.margin == margin and result.keeps_gatherings()

  Home { margin, apartment: Apartment.new(), clutter: Clutter.new() }
}

// Adds an object. `travel` has the seconds that it takes to walk between this object and each
// earlier one, in the order of their ids.
export fn Home.add_object(edit self, object: Object, travel: [u32]) -> ObjectId fails Problem {
  claim @apartment.objects == old @apartment.objects + if succeeds { [object] } else { [] }
  claim if fails { identical(self, old self) }

  @apartment.add_object(object, travel)
}

// Changes how long a walk takes, in one direction. A walk that's under way keeps its time. If this
// lengthens one that's still ahead in a plan, its resident looks for a shorter route whenever
// residents think, until that plan ends.
export fn Home.set_travel(edit self, from: ObjectId, to: ObjectId, seconds: u32) fails Problem {
  claim if fails { identical(self, old self) }

  @apartment.check_object(from)
  @apartment.check_object(to)
  before = @apartment.travel_seconds(from, to)
  @apartment.set_travel(from, to, seconds)
  if @apartment.travel_seconds(from, to) > before {
    for edit resident in @residents { resident.note_longer_walk(from, to) }
  }
}

// Changes how many places an object has, and 0 puts it out of order. Residents notice when they
// next think. Nobody is ever put out of a place, so it fails if they hold more than this many
// there.
export fn Home.set_places(edit self, object: ObjectId, places: u16) fails Problem {
  // The object has the new number, and the rest of it and every other object are as they were.
  claim @apartment.objects.size == old @apartment.objects.size
  claim every id, was in old @apartment.objects {
    @apartment.objects[id] == if succeeds and id == object { Object { ..was, places } } else { was }
  }

  claim @apartment.has_same_walks_as(old @apartment)

  // Nobody loses a point, a plan or a second of work, and no item is touched.
  claim identical(self, Home { ..old self, apartment: @apartment })

  // Any number is accepted that leaves a place for everyone who holds one.
  claim succeeds
    == (0 <= object < @apartment.objects.size and holders(@residents, object) <= places)

  claim if fails { identical(self, old self) }

  @apartment.check_object(object)
  held = @residents.count(resident => resident.reserves(object))
  if places < held { fail Problem.places_held(held) }
  @apartment.set_places(object, places)
}

// Adds an activity, which residents can choose whenever the furniture offers all of its steps.
export fn Home.add_activity(edit self, activity: Activity) -> ActivityId fails Problem {
  claim @apartment.activities == old @apartment.activities + if succeeds { [activity] } else { [] }
  claim if fails { identical(self, old self) }

  @apartment.add_activity(activity)
}

export fn Home.add_resident(edit self, newcomer: Newcomer) -> ResidentId fails Problem {
  claim if succeeds {
    @residents.get(result) is some(added)
      and added.personality == newcomer.personality
      and added.levels.are_exactly(newcomer.needs)
  }

  claim if fails { identical(self, old self) }

  @apartment.check_object(newcomer.at)
  levels = Levels.from_points(newcomer.needs) else fail Problem.too_many_points
  id = @residents.size
  @residents.push(Resident.new(id, newcomer.name, newcomer.personality, levels, newcomer.at))
  id
}

// Sets a resident's needs, for something that happens in the game's own story.
export fn Home.set_needs(edit self, resident: ResidentId, needs: Needs) fails Problem {
  claim if succeeds {
    @residents.get(resident) is some(after) and after.levels.are_exactly(needs)
  }

  claim every id, was in old @residents {
    id == resident or @residents.get(id)?.levels == was.levels
  }

  claim if fails { identical(self, old self) }

  @check_resident(resident)
  levels = Levels.from_points(needs) else fail Problem.too_many_points
  @residents[resident].set_levels(levels)
}

// Leaves an item at an object, for something that happens in the game's own story.
export fn Home.add_mess(edit self, mess: Mess, at: ObjectId) -> ItemId fails Problem {
  claim if fails { identical(self, old self) }

  @apartment.check_activity(mess.chore)
  @apartment.check_object(at)
  @clutter.add_mess(mess, at).id
}

// Lets time pass, and returns what everyone did, in order.
export fn Home.advance(edit self, seconds: u32) -> List<Event> {
  // Everyone lives each second once, and nothing else changes their needs.
  claim Home.pass_second.calls.size == seconds and @now == old @now + seconds
  claim Resident.live_second.calls.size == seconds * old @residents.size
  claim Resident.set_levels never called

  // No plan takes credit for work that wasn't done, and none is dropped for less than the margin.
  claim before Resident.begin(choice: choice, clutter: clutter) {
    choice.plan.starts_fairly(old @apartment, clutter.items)
  }

  claim before Resident.abandon(switch: switch) {
    switch.reason.score >= switch.beaten_score + old @margin
  }

  // Those scores are the real ones, which `reconsider` proves.
  claim never uses Resident.abandon except [Home.reconsider]
  claim never uses Resident.reroute except [Home.find_way_round]
  claim never uses Resident.note_leaver except [Home.take_turn]
  claim never uses Resident.call_off except [Home.call_off]
  claim never uses Resident.new

  var journal = Journal { now: @now }
  for passed in 0..seconds {
    // This makes the proof quicker and steadier.
    invariant @residents.size == old @residents.size
      and Resident.live_second.calls.size == passed * @residents.size

    @pass_second(edit journal)
  }

  journal.events
}

// Returns the seconds that have passed since the home was made.
export fn Home.time(self) -> Int { @now }

export fn Home.status(self, resident: ResidentId) -> Status fails Problem {
  @check_resident(resident)
  found = @residents[resident]
  Status {
    needs: found.levels.points(),
    at: found.at,
    posture: found.posture,
    activity: found.activity(),
    reservations: found.reservations(),
    carrying: found.item_in_hand(),
    gathering: @still_gathered(found.gathering()),
  }
}

// Returns the items that are lying around, in the order of their ids. That includes any that
// someone is on their way to pick up.
export fn Home.items(self) -> List<Item> {
  awaited = @residents.filter_map(resident => resident.item_to_collect())
  (awaited + @clutter.items).sorted_by(item => item.id)
}

// Says what happened and why, in English, for a log or a debugging overlay. It fails if it has to
// name a resident, activity, step or object that this home doesn't have.
export fn Home.explain(self, event: Event) -> Text fails Problem {
  @check_resident(event.resident)
  "{@residents[event.resident].name} {narrate(event, @apartment, @residents)}"
}

// Fails unless these bytes can be passed as text. Any other call aborts the process if it's given
// text that isn't UTF-8, so check it here first.
export fn check_text(bytes: [u8]) fails Problem {
  if bytes.utf8() is none { fail Problem.not_utf8 }
}

// Says what was wrong with a call, in English.
export fn explain_problem(problem: Problem) -> Text { "{problem}" }

fn Home.check_resident(self, id: ResidentId) {
  if not 0 <= id < @residents.size { fail Problem.unknown_resident(id) }
}

// The list of its people is enough to tell a gathering by, since they can't all be asked again
// until the last of them is out of it.
fn Home.still_gathered(self, gathering: [ResidentId]) -> List<ResidentId> {
  gathering.filter(id => @residents[id].gathering() == gathering)
}

fn Home.pass_second(edit self, edit journal: Journal) {
  spec ready = (old self).once_ready(old journal)
  claim ready.has_same_needs_as(old self) and @is_a_second_after(ready)
  claim ready.has_every_item_of(old self) and @has_every_unfinished_item_of(ready)
  claim if (old self).keeps_gatherings() { ready.has_settled_gatherings() and @keeps_gatherings() }
  claim @now == old @now + 1 and Resident.live_second.calls.size == @residents.size

  @get_ready(edit journal)
  @live_second(edit journal)
}

// Has everyone choose what to do, and start on it.
fn Home.get_ready(edit self, edit journal: Journal) {
  claim @has_same_needs_as(old self) and @now == old @now
  claim @has_every_item_of(old self)
  claim if (old self).keeps_gatherings() { @has_settled_gatherings() }

  if @has_news or @now % seconds_between_thoughts == 0 { @think(edit journal) }
  for edit resident in @residents { resident.set_out(@apartment, edit journal) }
  @meet(edit journal)
}

// Starts each shared step whose people are all ready. Anyone else who's ready waits.
fn Home.meet(edit self, edit journal: Journal) {
  claim @has_same_needs_as(old self) and @has_every_item_of(old self)
  claim if (old self).has_settled_gatherings() { @has_settled_gatherings() }

  if not @residents.any(resident => resident.is_ready_to_share()) { return }

  // This is read before anyone starts, since they're then no longer standing ready.
  is_ready = @residents.map(resident => resident.is_ready_to_share())
  for id, edit resident in @residents {
    invariant every done in 0..id {
      @residents[done].meeting()
          == if (old @residents[done]).meeting() is some(meeting) {
            Meeting {
              ..meeting,
              is_under_way: meeting.is_under_way
                or every other in meeting.people { is_ready.get(other) == true },
            }
          } else {
            none
          }
        or not are_in_step(old @residents)
    }

    if is_ready[id] {
      resident.meet(resident.gathering().all(other => is_ready[other]), edit journal)
    }
  }
}

fn Home.live_second(edit self, edit journal: Journal) {
  claim @is_a_second_after(old self)
  claim @has_every_unfinished_item_of(old self)
  claim @now == old @now + 1
  claim if (old self).has_settled_gatherings() { @keeps_gatherings() }

  @now += 1
  journal.now = @now
  @has_news = false

  // This is read before anyone moves on, so two who talk both get the same last second.
  sociable_at = @residents.filter_map(resident => resident.socializing_at())
  for id, edit resident in @residents {
    invariant every done in 0..id { (old self).has_lived_a_second(done, @residents[done]) }
    invariant every done in 0..id {
      @residents[done].meeting() == a_second_into((old @residents[done]).meeting())
    }

    invariant if only_walks_are_left(old @residents, false) {
      only_walks_are_left(@residents, @has_news)
    }

    proof counting_heads_is_fair(old self, id, sociable_at)

    has_company =
      resident.socializing_at() is some(here) and sociable_at.count(at => at == here) >= 2
    if resident.live_second(has_company, @apartment, edit @clutter, edit journal) {
      @has_news = true
    }
  }
}

// Whoever has most to gain chooses first, so that the last bed goes to the most tired. Each choice
// can take places, free them or offer company, so the others then look again.
fn Home.think(edit self, edit journal: Journal) {
  claim @has_same_needs_as(old self) and @now == old @now
  claim @has_every_item_of(old self)
  claim if (old self).keeps_gatherings() { @has_settled_gatherings() }

  // These come first, so that a place that's given up is free for whoever chooses next.
  @call_off(edit journal)
  for id in 0..@residents.size { @find_way_round(id) }

  var undecided = List.filled_by(@residents.size, id => id)
  loop {
    invitees = @invitees()
    id = @keenest(undecided, invitees) else break
    @take_turn(id, invitees, edit journal)
    @call_off(edit journal)
    undecided.retain(other => other != id and not @residents[id].gathering().has(other))
  }

  for id in 0..@residents.size {
    if @residents[id].choice is none { @residents[id].wait_for(@wish(id), edit journal) }
  }
}

// Moves a resident whose way has been blocked to a shorter route, if one is free.
fn Home.find_way_round(edit self, id: ResidentId) {
  spec was = old @residents[id]

  // No work is skipped, repeated or lost, and it's all done for the same reason. A shared step
  // stays where it is.
  claim if was.choice is some(before) {
    @residents[id].choice is some(choice)
      and choice.plan.has_same_work_as(before.plan)
      and choice.plan.has_same_meeting_as(before.plan)
      and choice.reason == before.reason
  }

  // A route only changes for less walking, after it's been blocked, and never during a walk.
  claim if not identical(@residents[id], was) {
    was.is_blocked
      and was.posture is not :walking(_)
      and was.choice is some(before)
      and @residents[id].choice is some(choice)
      and choice.plan.walking(@apartment, was.at) < before.plan.walking(@apartment, was.at)
  }

  // Nobody is moved, or taken off the step that they're performing.
  claim @residents[id].at == was.at and @residents[id].posture == was.posture
  claim every other in 0..@residents.size {
    other == id or identical(@residents[other], old @residents[other])
  }

  claim @has_same_needs_as(old self) and @has_every_item_of(old self)
  claim if (old self).has_settled_gatherings() { @has_settled_gatherings() }

  resident = @residents[id]
  if not resident.is_blocked or resident.posture is :walking(_) { return }

  choice = resident.choice else return
  plan = detour(@outlook(id), choice.plan, resident.posture is :performing) else return
  @residents[id].reroute(plan)
}

// Returns everyone whom a host could ask.
fn Home.invitees(self) -> List<Invitee> {
  var invitees = List<Invitee>()
  if @apartment.activities.all(activity => activity.people == 1) { return invitees }

  for id, resident in @residents {
    if resident.choice is not none { continue }
    invitees.push(Invitee { id, best_alone: @next_choice(id, [])?.reason.score })
  }

  invitees
}

// Has a resident begin a new plan, which breaks up any gathering that they were in.
fn Home.take_turn(edit self, id: ResidentId, invitees: [Invitee], edit journal: Journal) {
  claim @has_same_needs_as(old self) and @has_every_item_of(old self)
  claim if (old self).has_settled_gatherings() { @only_needs_call_offs() }

  // Nobody else loses a plan, and only those who were in this resident's gathering are to be called
  // off.
  claim every other, was in old @residents {
    if other != id and was.choice is not none and not identical(@residents[other], was) {
      @residents[other].choice == was.choice
        and @residents[other].left_by == id
        and (old @residents[id]).gathering().has(other)
        and @residents[id].activity() != (old @residents[id]).activity()
    }
  }

  left = copy @residents[id].gathering()
  if not @reconsider(id, invitees, edit journal) { return }

  spec begun = @residents
  @invite_guests(id, edit journal)
  spec joined = @residents
  @break_up(left, id)
  prove if (old self).has_settled_gatherings() { @only_needs_call_offs() } by {
    a_turn_keeps_step(old @residents, begun, joined, @residents, id, @apartment)
  }
}

// Tells the rest of a gathering who has left it.
fn Home.break_up(edit self, gathering: [ResidentId], leaver: ResidentId) {
  claim @has_same_needs_as(old self) and @has_every_item_of(old self)
  claim have_heard(old @residents, @residents, gathering, leaver)

  for other in gathering {
    if other != leaver { @residents[other].note_leaver(leaver) }
  }
}

// Ends the plan of everyone whose gathering someone has left, unless they have a walk to finish.
fn Home.call_off(edit self, edit journal: Journal) {
  claim @has_same_needs_as(old self) and @has_every_item_of(old self)
  claim if (old self).only_needs_call_offs() { @has_settled_gatherings() }
  claim every id, was in old @residents { is_called_off_if_due(was, @residents[id]) }

  for id, edit resident in @residents {
    invariant every done in 0..id { is_called_off_if_due(old @residents[done], @residents[done]) }

    if resident.left_by is not none and resident.posture is not :walking(_) {
      resident.call_off(@apartment, edit @clutter, edit journal)
    }
  }
}

// Any guests of this resident's plan are idle, and there's a place left for each.
spec fn Home.can_invite(self, id: ResidentId) -> Bool {
  plan = @residents.get(id)?.choice?.plan else return false
  object = plan.last_leg().object
  has_guests(plan, id, @residents, @apartment)
    and holders(@residents, object) + plan.gathering.size - 1 <= @apartment.places(object)
}

// Gives each guest their part in the plan that this resident has just begun.
fn Home.invite_guests(edit self, id: ResidentId, edit journal: Journal) {
  proved require @can_invite(id)
  claim @has_same_needs_as(old self) and @has_every_item_of(old self)
  claim have_joined(old @residents, @residents, (old @residents[id]).gathering(), id)

  host = copy @residents[id]
  choice = host.choice else return
  for asked, guest in choice.plan.gathering {
    invariant have_joined(old @residents, @residents, choice.plan.gathering[..asked], id)

    invariant every object: ObjectId {
      joined = if object == choice.plan.last_leg().object { max(asked - 1, 0) } else { 0 }
      holders(@residents, object) == holders(old @residents, object) + joined
    }

    if guest == id { continue }
    share = invitation(@residents[guest], host, choice.plan, @apartment)
    host.invite(guest, edit journal)
    @residents[guest].join(share, edit journal)
  }
}

// Returns which of these residents has the best new plan. A tie goes to whoever moved in first.
fn Home.keenest(self, ids: [ResidentId], invitees: [Invitee]) -> ResidentId? {
  bids = ids.filter_map(id => @next_choice(id, invitees).map(choice => (-choice.reason.score, id)))
  bids.min()?.1
}

// Returns the plan for one that an idle resident would take up if nobody else held any places.
fn Home.wish(self, id: ResidentId) -> Choice? {
  claim before best_choice(outlook: view) {
    view.has_no_false_hope(@residents[id]) and view.has_room_for_its_company()
  }

  var outlook = @outlook(id)
  for object, edit vacancy in outlook.vacancies {
    vacancy.free = @apartment.objects[object].places
    vacancy.crowded_until = 0
  }

  best_choice(outlook, @clutter.items, [], none, @margin)
}

// This is the only place where a plan is abandoned, or begun by anyone but a guest. Returns true if
// they've begun one.
fn Home.reconsider(edit self, id: ResidentId, invitees: [Invitee], edit journal: Journal) -> Bool {
  spec was = old @residents[id]
  spec outlook = (old self).outlook(id)

  // A plan is kept, unless the new one scores more by the margin, at the same moment.
  claim if was.choice is some(before) and not identical(@residents[id], was) {
    @residents[id].choice is some(after)
      and outlook.judge(after.plan).score >= outlook.judge(before.plan).score + max(Int(@margin), 1)
  }

  // The game is told of the switch, with the scores that decided it.
  claim if was.choice is some(before) and not identical(@residents[id], was) {
    @residents[id].choice is some(after)
      and journal.events.get(journal.events.size - 2) is some(event)
      and event.activity == before.plan.activity
      and event.action is :abandon(switch)
      and switch.to == after.plan.activity
      and switch.reason == outlook.judge(after.plan)
      and switch.beaten_score == outlook.judge(before.plan).score
  }

  // A new plan starts from nothing, or from where an item that was lying around has got to.
  claim if not identical(@residents[id], was) {
    @residents[id].choice is some(after)
      and after.plan.starts_fairly(@apartment, old @clutter.items)
  }

  // After a switch they hold what the new plan needs, and nothing of the old one's.
  claim if (old self).next_choice(id, invitees) is some(choice) {
    @residents[id].choice == choice and every object: ObjectId {
      @residents[id].reserves(object) == choice.plan.reserves(object)
    }
  }

  claim every other in 0..@residents.size {
    other == id or identical(@residents[other], old @residents[other])
  }

  claim @has_every_item_of(old self)
  claim if result {
    @can_invite(id)
      and was.posture is not :walking(_)
      and @residents[id].activity() != was.activity()
      and @residents[id].posture is not :performing
      and (was.left_by is not none or @residents[id].left_by is none)
  } else {
    identical(@residents, old @residents)
  }

  choice = @next_choice(id, invitees) else return false
  if @rival(id, @outlook(id)) is some(beaten) {
    switch = Switch { to: choice.plan.activity, reason: choice.reason, beaten_score: beaten.score }
    @residents[id].abandon(switch, @apartment, edit @clutter, edit journal)
  }

  // These steps make the proof that no item is lost or doubled quicker and steadier.
  spec lying = @clutter
  prove every item: ItemId {
    lying.copies(item) + @residents.sum(each => each.copies(item))
      == (old self).copies(item) + lying.issued_since(old @clutter, item)
  }

  prove if choice.plan.item is some(item) { lying.copies(item.id) == 1 }
  @residents[id].begin(choice, edit @clutter, edit journal)
  prove every item: ItemId {
    @clutter.copies(item) + @residents[id].copies(item) == lying.copies(item)
  }

  true
}

// Returns the plan that a resident would take up now, if any.
fn Home.next_choice(self, id: ResidentId, invitees: [Invitee]) -> Choice? {
  // Someone who isn't walking always gets the result of the full search.
  claim if @residents[id].posture is not :walking(_)
      and @outlook(id) returns view
      and @rival(id, view) returns held
      and best_choice(view, @clutter.items, invitees, held, @margin) returns best {
    result == best
  }

  resident = @residents[id]

  // The game only gives travel times from objects, so nobody decides between two of them.
  if resident.posture is :walking(_) { return none }

  // Nothing could displace this plan, so the search is skipped.
  if resident.choice is not none and not resident.has_urgent_need() { return none }

  outlook = @outlook(id)
  best_choice(outlook, @clutter.items, invitees, @rival(id, outlook), @margin)
}

fn Home.rival(self, id: ResidentId, outlook: Outlook) -> Rival? {
  claim result?.activity == @residents[id].activity()

  current = try @residents[id].choice
  Rival { activity: current.plan.activity, score: outlook.judge(current.plan).score }
}

fn Home.outlook(self, id: ResidentId) -> Outlook {
  claim result.personality == @residents[id].personality and result.levels == @residents[id].levels
  claim result.switches == @residents[id].switches
  claim result.has_no_false_hope(@residents[id]) and result.has_room_for_its_company()

  resident = @residents[id]
  Outlook {
    apartment: @apartment,
    personality: resident.personality,
    levels: resident.levels,
    at: resident.at,
    switches: resident.switches,
    vacancies: vacancies_for(id, @residents, @apartment),
    residents: @residents,
    id,
  }
}
