// One resident, who carries out a plan second by second.

import ./apartment { ActivityId, Apartment, ObjectId }
import ./events { Action, Event, Journal, ResidentId, Switch, Task, Walk }
import ./items { Clutter, Item, ItemId, Progress, leftover_name }
import ./needs { Levels, Need, Needs, max_level }
import ./plans { Leg, Plan }
import ./scoring { Motive, Personality, Reason }

pub data Choice { plan: Plan, reason: Reason }

pub type Posture =
  | standing
  | walking(u32)  // This holds the seconds until they arrive.
  | performing

// How a plan's steps with `company` have gone: none performed yet, all alone, or some in company.
type CompanySoFar = untried | missed | found

// A plan that's under way, with everything that only means something until it ends.
type Attempt {
  choice: Choice,
  // Whether the game has lengthened a walk that was still ahead.
  is_blocked: Bool = false,
  // Who has left the gathering. The plan is then only kept until any walk is finished.
  left_by: ResidentId? = none,
  // Whether the game has been told that they're waiting for the rest of the gathering.
  has_waited: Bool = false,
  company_so_far: CompanySoFar = :untried,
}

// A shared step, as one of its people has it in their plan.
pub spec data Meeting {
  activity: ActivityId,
  people: List<ResidentId>,
  object: ObjectId,
  seconds_left: Int,
  is_under_way: Bool,
}

pub spec fn a_second_into(before: Meeting?) -> Meeting? {
  meeting = try before
  if not meeting.is_under_way { return meeting }
  if meeting.seconds_left == 1 {
    none
  } else {
    Meeting { ..meeting, seconds_left: meeting.seconds_left - 1 }
  }
}

pub type Resident {
  pub readonly id: ResidentId,
  pub readonly name: Text,
  pub readonly personality: Personality,
  pub readonly levels: Levels,
  // Where they are, or where they're walking to.
  pub readonly at: ObjectId,
  pub readonly posture: Posture = :standing,
  // This is none while they're idle.
  attempt: Attempt? = none,
  // What the game was last told that they're waiting for.
  awaited: ActivityId? = none,
  // The winner's motive, for each plan that they've abandoned since they last finished one.
  pub readonly switches: List<Motive> = [],
  // Whether a plan has ended in vain, since they last finished one that didn't.
  pub readonly is_let_down: Bool = false,
}
  // Nobody abandons more than three plans without finishing one.
  claim @switches.size <= 3
  // That's because each is for a different need.
  claim @switches.size
    == Int(@switches.has(:hunger))
      + Int(@switches.has(:tiredness))
      + Int(@switches.has(:loneliness))
  claim every pub method except [abandon, live_second] { @switches == old @switches }
  // A step is performed in person, at an object that the plan has reserved, and with its item.
  claim if @posture is :performing {
    @choice() is some(choice) and choice.plan.legs[0].object == @at and choice.plan.pickup() is none
  }
  claim every pub method except [live_second, set_levels] { @levels == old @levels }
  claim every pub method except [live_second, begin, join, abandon, call_off] {
    @activity() == (old self).activity() and @work_left() == (old self).work_left()
  }
  claim every pub method except [live_second, begin, abandon, call_off] {
    every id: ItemId { @copies(id) == (old self).copies(id) }
  }
  claim every pub method except [note_leaver] {
    @attempt is none or @left_by() == (old self).left_by()
  }
  claim every pub method except [begin, join, meet, live_second, note_leaver, abandon] {
    @meeting() == (old self).meeting()
  }
  claim every pub method except [begin, join, reroute] {
    every object: ObjectId {
      if @reserves(object) { (old self).reserves(object) }
    }
  }

// Any plan that they have is the rest of one of the game's activities, and gets no further until
// they've picked up its item.
pub spec fn Resident.follows(self, apartment: Apartment) -> Bool {
  choice = @choice() else return true
  choice.plan.follows(apartment)
    and choice.plan.has_its_people(apartment)
    and if @item_to_collect() is some(item) {
      choice.plan.carries_on(apartment, item)
    } else {
      true
    }
}

// Their plan's shared step, unless someone has left.
pub spec fn Resident.meeting(self) -> Meeting? {
  plan = try @choice()?.plan
  if plan.gathering.is_empty() or @left_by() is not none { return none }
  Meeting {
    activity: plan.activity,
    people: plan.gathering,
    object: plan.last_leg().object,
    seconds_left: plan.last_leg().seconds_left,
    is_under_way: @posture is :performing and plan.legs.size == 1,
  }
}

// This is 1 if the item is in their plan, whether or not they've picked it up, and otherwise 0.
pub spec fn Resident.copies(self, id: ItemId) -> Int { Int(@choice()?.plan.item?.id == id) }

// This is 1 if they're in the last second of their work on the item, and otherwise 0.
pub spec fn Resident.uses_up(self, id: ItemId) -> Int {
  if @posture is :performing and @work_left() == 1 { @copies(id) } else { 0 }
}

// The seconds of performing that are left in the resident's plan.
pub spec fn Resident.work_left(self) -> Int {
  choice = @choice() else return 0
  choice.plan.legs.sum(leg => leg.seconds_left)
}

// The points per hour that a resident has earned the right to, for one need.
pub spec fn Resident.earned_relief(self, need: Need, has_company: Bool) -> Int {
  if @posture is not :performing { return 0 }
  choice = @choice() else return 0
  leg = choice.plan.legs[0]
  leg.relief.of(need) + if need is :loneliness and has_company { Int(leg.company) } else { 0 }
}

// All that dropping their plan may do to the items that are lying around, whether it's abandoned or
// called off.
spec fn Resident.accounts_for_its_item(
  self,
  apartment: Apartment,
  before: Clutter,
  after: Clutter,
) -> Bool {
  after.next_id >= before.next_id
    and @leaves_its_work(apartment, before.items, after.items)
    and @leaves_an_item_if_named(apartment, before.items, after.items)
    and every id: ItemId {
      after.copies(id) == before.copies(id) + @copies(id) + after.issued_since(before, id)
    }
}

// What a dropped plan leaves behind holds exactly the work that was done, and its item is always
// left.
spec fn Resident.leaves_its_work(
  self,
  apartment: Apartment,
  before: [Item],
  after: [Item],
) -> Bool {
  choice = @choice() else return true
  if not @follows(apartment) { return true }
  if after == before { return choice.plan.item is none }
  after.last() is some(left)
    and after == before + [left]
    and choice.plan.carries_on(apartment, left)
    and (choice.plan.item is none or choice.plan.item?.id == left.id)
}

// A new item is left just when the work has a name. See `more_work_never_loses_an_item`.
spec fn Resident.leaves_an_item_if_named(
  self,
  apartment: Apartment,
  before: [Item],
  after: [Item],
) -> Bool {
  choice = @choice() else return true
  not @follows(apartment) or every progress: Progress {
    if choice.plan.stands_at(apartment, progress) {
      name = leftover_name(apartment.activities[choice.plan.activity], progress)
      (after != before) == (choice.plan.item is not none or (name is not none and not @is_guest()))
    }
  }
}

pub fn Resident.new(
  id: ResidentId,
  name: Str,
  personality: Personality,
  levels: Levels,
  at: ObjectId,
) -> Resident {
  Resident { id, name, personality, levels, at }
}

pub fn Resident.choice(self) -> read Choice? { @attempt?.choice }

pub fn Resident.is_blocked(self) -> Bool { @attempt?.is_blocked else false }

pub fn Resident.left_by(self) -> ResidentId? { @attempt?.left_by }

pub fn Resident.activity(self) -> ActivityId? { @choice()?.plan.activity }

pub fn Resident.reserves(self, object: ObjectId) -> Bool {
  @choice() is some(choice) and choice.plan.reserves(object)
}

// Returns each object where they hold a place, once, in the order that they'll be used.
pub fn Resident.reservations(self) -> List<ObjectId> {
  claim every object: ObjectId {
    result.count(each => each == object) == Int(@reserves(object))
  }

  var objects = List<ObjectId>()
  if @choice() is some(choice) {
    for leg in choice.plan.legs { objects.push_unique(leg.object) }
  }

  objects
}

// Returns the step that they're performing right now, if any.
pub fn Resident.current_leg(self) -> Leg? {
  if @posture is :performing and @choice() is some(choice) { choice.plan.legs[0] } else { none }
}

// Returns the object where they're performing a step that they'd like company for, if any.
pub fn Resident.socializing_at(self) -> ObjectId? {
  leg = try @current_leg()
  if leg.company > 0 { leg.object } else { none }
}

pub fn Resident.walk_left(self) -> Int {
  if @posture is :walking(left) { left } else { 0 }
}

// Returns the host and the guests of their plan, or nobody.
pub fn Resident.gathering(self) -> [ResidentId] {
  if @choice() is some(choice) { choice.plan.gathering } else { [] }
}

fn Resident.is_guest(self) -> Bool { @gathering().first() is some(host) and host != @id }

// Returns the seconds until they could start a shared step at this object. It's the last step of
// their plan, unless they're idle.
pub fn Resident.ready_in(self, object: ObjectId, apartment: Apartment) -> Int {
  choice = @choice() else return apartment.travel_seconds(@at, object)
  @walk_left() + choice.plan.lead_time(apartment, @at)
}

// Says whether they're standing at a shared step's object, with nothing to do before it.
pub fn Resident.is_ready_to_share(self) -> Bool {
  @posture is :standing
    and @choice() is some(choice)
    and choice.plan.is_shared(0)
    and choice.plan.legs[0].object == @at
    and choice.plan.pickup() is none
}

pub fn Resident.has_urgent_need(self) -> Bool {
  Motive.all.any(motive => @personality.is_urgent(@levels, motive))
}

pub fn Resident.item_in_hand(self) -> ItemId? {
  choice = try @choice()
  if choice.plan.is_item_in_hand { choice.plan.item?.id } else { none }
}

pub fn Resident.item_to_collect(self) -> Item? {
  choice = try @choice()
  if choice.plan.is_item_in_hand { none } else { choice.plan.item }
}

pub fn Resident.set_levels(edit self, levels: Levels) { @levels = levels }

pub fn Resident.begin(
  edit self,
  take choice: Choice,
  edit clutter: Clutter,
  edit journal: Journal,
) {
  proved require @choice() is none
  claim @choice() == choice
  claim journal.events.size == old journal.events.size + 1
    and (old journal.events).is_prefix_of(journal.events)
  claim clutter.next_id == old clutter.next_id
  claim every id: ItemId {
    clutter.copies(id) == if @copies(id) == 1 { 0 } else { (old clutter).copies(id) }
  }

  if choice.plan.item is some(item) { clutter.remove(item.id) }
  @take_up(choice, edit journal)
}

pub fn Resident.invite(self, guest: ResidentId, edit journal: Journal) {
  @report(:invite(guest), edit journal)
}

// Begins a plan as a guest.
pub fn Resident.join(edit self, take choice: Choice, edit journal: Journal) {
  // A guest has the shared step and nothing else, so that's all that they can gain from.
  proved require @choice() is none and choice.plan.is_shared(0) and choice.plan.item is none
  claim @choice() == choice and @posture is not :performing

  @take_up(choice, edit journal)
}

fn Resident.take_up(edit self, take choice: Choice, edit journal: Journal) {
  proved require @choice() is none

  @attempt = Attempt { choice }
  @awaited = none
  @report(:begin, edit journal)
}

// Has them look for a better route from now on, if this walk is still ahead in their plan.
pub fn Resident.note_longer_walk(edit self, from: ObjectId, to: ObjectId) {
  edit attempt = @attempt else return
  if attempt.choice.plan.has_walk(@at, from, to) { attempt.is_blocked = true }
}

// Carries on with the same work at other objects. The reason stays, and there's no event.
pub fn Resident.reroute(edit self, take plan: Plan) {
  proved require @choice() is some(before)
    and plan.has_same_work_as(before.plan)
    and plan.has_same_meeting_as(before.plan)
    and (@posture is not :performing or plan.legs[0].object == @at)
  claim @choice()?.plan == plan and @choice()?.reason == (old self).choice()?.reason
  claim every object: ObjectId {
    @reserves(object) == plan.legs.any(leg => leg.object == object)
  }

  edit attempt = @attempt else panic("only a plan can be rerouted")
  attempt.choice.plan = plan
}

// Tells the game what an idle resident is waiting for, unless it has been told already.
pub fn Resident.wait_for(edit self, wish: Choice?, edit journal: Journal) {
  if wish is some(choice) and @awaited != choice.plan.activity {
    @report_about(choice, :wait, edit journal)
  }

  @awaited = wish?.plan.activity
}

pub fn Resident.abandon(
  edit self,
  switch: Switch,
  apartment: Apartment,
  edit clutter: Clutter,
  edit journal: Journal,
) {
  proved require switch.reason.motive is not :tidiness and not @switches.has(switch.reason.motive)
  claim every object: ObjectId { not @reserves(object) }
  claim @switches == old @switches + [switch.reason.motive]
  claim journal.events.last() is some(event)
    and event.action == :abandon(switch)
    and event.activity == (old self).activity()

  claim (old self).accounts_for_its_item(apartment, old clutter, clutter)

  @drop_plan(:abandon(switch), apartment, edit clutter, edit journal)
  @switches.push(switch.reason.motive)
}

// Learns that someone has left their gathering, and stops any work.
pub fn Resident.note_leaver(edit self, leaver: ResidentId) {
  claim @left_by() == leaver and @choice() == (old self).choice() and @posture is not :performing

  edit attempt = @attempt else panic("everyone in a gathering has a plan")
  attempt.left_by = leaver
  if @posture is :performing { @posture = :standing }
}

// Ends a plan whose gathering someone has left.
pub fn Resident.call_off(
  edit self,
  apartment: Apartment,
  edit clutter: Clutter,
  edit journal: Journal,
) {
  claim @choice() is none and every object: ObjectId { not @reserves(object) }
  claim (old self).accounts_for_its_item(apartment, old clutter, clutter)

  leaver = @left_by() else panic("a gathering is only off once someone has left it")
  @drop_plan(:call_off(leaver), apartment, edit clutter, edit journal)
}

fn Resident.drop_plan(
  edit self,
  ending: Action,
  apartment: Apartment,
  edit clutter: Clutter,
  edit journal: Journal,
) {
  @leave_leftovers(apartment, edit clutter, edit journal)
  @report(ending, edit journal)
  if @has_hoped_in_vain() { @is_let_down = true }
  @attempt = none
  @posture = :standing
}

// Leaves the work that's been done so far where the resident is, if there's anything to show for
// it. What a gathering has done is the host's to leave.
fn Resident.leave_leftovers(
  self,
  apartment: Apartment,
  edit clutter: Clutter,
  edit journal: Journal,
) {
  choice = @choice() else panic("only a plan can be abandoned")
  plan = choice.plan
  if plan.item is some(untouched) and not plan.is_item_in_hand {
    clutter.add(untouched)
    return
  }

  if plan.item is none and @is_guest() { return }

  activity = apartment.activities[plan.activity]
  leg = plan.legs[0]
  seconds_done = activity.steps[leg.step].seconds - leg.seconds_left
  progress = Progress { step: leg.step, seconds_done }
  name = (leftover_name(activity, progress) else plan.item?.name) else return
  id = plan.item?.id else clutter.new_id()

  item = Item { id, name, at: @at, activity: plan.activity, progress }
  @report(:put_down(item), edit journal)
  clutter.add(item)
}

// Starts the walk or the step that comes next, for someone who's standing with a plan. A shared
// step is left for `meet`.
pub fn Resident.set_out(edit self, apartment: Apartment, edit journal: Journal) {
  claim if (old self).follows(apartment) { @follows(apartment) }
  claim if @choice() is not none { @posture is not :standing or @is_ready_to_share() }
  claim if old @posture is not :standing { identical(self, old self) }

  if @posture is not :standing { return }
  choice = @choice() else return
  (leg, is_shared) = (choice.plan.legs[0], choice.plan.is_shared(0))

  if choice.plan.pickup() is some(spot) {
    @walk_to(spot, apartment, edit journal)
    if @posture is :walking(_) { return }
    @pick_up(edit journal)
  }

  @walk_to(leg.object, apartment, edit journal)
  if @posture is :standing and not is_shared { @perform(leg, edit journal) }
}

// Starts the shared step that they're ready for, or else waits for the others.
pub fn Resident.meet(edit self, are_all_ready: Bool, edit journal: Journal) {
  proved require @is_ready_to_share()
  claim @choice() == (old self).choice()
  claim @meeting()
    == if (old self).meeting() is some(meeting) {
      Meeting { ..meeting, is_under_way: are_all_ready }
    } else {
      none
    }

  edit attempt = @attempt else panic("only someone with a plan is ready")
  if are_all_ready {
    leg = attempt.choice.plan.legs[0]
    @perform(leg, edit journal)
  } else if not attempt.has_waited {
    attempt.has_waited = true
    @report(:wait_for_others, edit journal)
  }
}

fn Resident.perform(edit self, leg: Leg, edit journal: Journal) {
  proved require @choice() is some(choice)
    and choice.plan.legs[0].object == @at
    and choice.plan.pickup() is none

  @posture = :performing
  task = Task { step: leg.step, object: leg.object, seconds: leg.seconds_left }
  @report(:perform(task), edit journal)
}

fn Resident.walk_to(edit self, object: ObjectId, apartment: Apartment, edit journal: Journal) {
  proved require @posture is :standing

  if object == @at { return }
  seconds = apartment.travel_seconds(@at, object)
  @report(:walk(Walk { from: @at, to: object, seconds }), edit journal)
  @at = object
  if seconds > 0 { @posture = :walking(seconds) }
}

fn Resident.pick_up(edit self, edit journal: Journal) {
  edit attempt = @attempt else panic("an item is picked up for a plan")
  edit plan = attempt.choice.plan
  plan.is_item_in_hand = true
  if plan.item is some(item) { @report(:pick_up(item), edit journal) }
}

// Lives through one second. Returns true if that ended a walk or a step.
pub fn Resident.live_second(
  edit self,
  has_company: Bool,
  apartment: Apartment,
  edit clutter: Clutter,
  edit journal: Journal,
) -> Bool {
  claim every need: Need {
    earned = (old self).earned_relief(need, has_company)
    level = (old @levels).of(need) + @personality.growth.of(need) - earned
    @levels.of(need) == min(max(level, 0), max_level)
  }

  // Nobody gets something for nothing: a need only falls in return for a second of their own work.
  claim every need: Need {
    if @levels.of(need) < (old @levels).of(need) {
      old @posture is :performing and @work_left() == (old self).work_left() - 1
    }
  }

  claim @work_left() == (old self).work_left() - Int(old @posture is :performing)
  claim if (old self).follows(apartment) { @follows(apartment) }

  claim clutter.next_id >= old clutter.next_id
  claim every id: ItemId {
    @copies(id) == (old self).copies(id) - (old self).uses_up(id)
      and clutter.copies(id) == (old clutter).copies(id) + clutter.issued_since(old clutter, id)
  }

  // Time only ends an activity by finishing it.
  claim if @activity() != (old self).activity() {
    @choice() is none and old @posture is :performing and (old self).work_left() == 1
  }

  // Only finishing gives their switches back.
  claim if @activity() == (old self).activity() {
    @switches == old @switches
  } else {
    @switches.is_empty()
  }

  claim @meeting() == a_second_into((old self).meeting())
  claim if old @posture is :walking(_) {
    @choice() == (old self).choice()
      and @posture is not :performing
      and result == (@posture is :standing)
  }

  relief = @current_leg()?.relief else Needs {}
  company_relief = if has_company { @current_leg()?.company else 0 } else { 0 }
  @levels = @levels.after_second(@personality.growth, relief, company_relief)
  if @socializing_at() is not none { @note_company(has_company) }

  match @posture {
    :standing => return false
    :walking(left) => @posture = if left > 1 { :walking(left - 1) } else { :standing }
    :performing => @work(apartment, edit clutter, edit journal)
  }

  @posture is :standing
}

// Notes how a second of a step with `company` has gone.
fn Resident.note_company(edit self, has_company: Bool) {
  edit attempt = @attempt else panic("only someone with a plan performs")
  if attempt.company_so_far is :found { return }
  attempt.company_so_far = if has_company { :found } else { :missed }
}

fn Resident.work(edit self, apartment: Apartment, edit clutter: Clutter, edit journal: Journal) {
  edit attempt = @attempt else panic("only someone with a plan performs")
  edit plan = attempt.choice.plan
  if plan.legs[0].seconds_left > 1 {
    plan.legs[0].seconds_left -= 1
    return
  }

  @posture = :standing
  if plan.legs.size > 1 {
    _ = plan.legs.remove(0)
    return
  }

  @finish(apartment, edit clutter, edit journal)
}

fn Resident.finish(edit self, apartment: Apartment, edit clutter: Clutter, edit journal: Journal) {
  proved require @posture is :standing

  choice = @choice() else panic("only a plan can be finished")
  if choice.plan.item is some(item) { @report(:use_up(item), edit journal) }
  if apartment.activities[choice.plan.activity].leaves is some(mess) {
    @report(:put_down(clutter.add_mess(mess, @at)), edit journal)
  }

  @report(:finish, edit journal)
  @is_let_down = @has_hoped_in_vain()
  @attempt = none
  @switches.clear()
}

// Says whether their plan would let them down if it ended now.
fn Resident.has_hoped_in_vain(self) -> Bool {
  @attempt is some(attempt)
    and attempt.company_so_far is :missed
    and attempt.choice.reason.motive is :loneliness
}

fn Resident.report(self, take action: Action, edit journal: Journal) {
  choice = @choice() else panic("an action is part of a plan")
  @report_about(choice, action, edit journal)
}

fn Resident.report_about(self, choice: Choice, take action: Action, edit journal: Journal) {
  journal.events.push(Event {
    time: journal.now,
    resident: @id,
    action,
    activity: choice.plan.activity,
    reason: choice.reason,
  })
}
