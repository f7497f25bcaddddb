// Runs crowded, random homes, and follows along from their events alone, as a game would. The
// auditor is written from the rules, and calls nothing of the library's but its exports. Each
// choice, and each score that comes with it, has to be the one that referee.tests works out.

import random
import ../housemates { Home, Newcomer }
import ../src/apartment { Activity, Mess, Object, Step }
import ../src/events { Action, Event, Switch }
import ../src/items { Item, Progress }
import ../src/needs { Needs }
import ../src/scoring { Motive, Personality, Reason }
import ./referee {
  Decision, Errand, detour, guest_part, is_ahead, leftover, next_decision, rate, wish,
}

const actions: List<Text> = ["a", "b", "c"]

// Walks are `stride` times as long as in a cramped home. Points are multiples of `grain`, which
// makes for ties, and for needs that are only just urgent. `doors` is how many more walks the game
// changes every 15 seconds, and `breakages` is how many times it then sets an object's places.
// `people` is the most that an activity is for.
pub table Layout | objects: Int | socks: Int | stride: Int | grain: u16 | doors: Int
    | residents: Int | people: Int | breakages: Int {
  cramped  | 4 | 0 | 1  | 1   | 0  | 4 | 1 | 0
  rambling | 7 | 6 | 10 | 1   | 0  | 4 | 1 | 0
  regular  | 6 | 3 | 1  | 250 | 0  | 4 | 1 | 0
  shifting | 7 | 3 | 2  | 1   | 30 | 4 | 1 | 0
  sociable | 5 | 3 | 1  | 250 | 0  | 6 | 3 | 0
  hectic   | 5 | 3 | 2  | 1   | 15 | 6 | 3 | 0
  rickety  | 5 | 3 | 2  | 1   | 15 | 5 | 2 | 4
}

// What the game can do to a running home. A random change is each of these as often as its `odds`.
table Change   | odds: Int {
  add_object   | 1
  add_activity | 1
  add_resident | 1
  add_mess     | 1
  set_travel   | 1
  set_needs    | 9
}

// What the game knows of a resident. Levels are in 3,600ths of a point.
pub data Sprite {
  personality: Personality,
  levels: [Int; 3],
  at: Int,
  activity: Int? = none,
  progress: Progress = Progress {},
  is_performing: Bool = false,
  arrives: Int = 0,
  holding: Int? = none,
  // What the referee chose for them, and why.
  errand: Errand? = none,
  reason: Reason? = none,
  waiting_for: Int? = none,
  // Whether the game has lengthened a walk that was ahead in this errand.
  is_blocked: Bool = false,
  // Whether they've had their `wait_for_others`, and who has left their gathering.
  has_waited: Bool = false,
  left_by: Int? = none,
  // The motive of each plan that they've switched to since they last finished one.
  switches: List<Motive> = [],
  // The seconds of this errand that they've spent on steps with `company`, and those that had any.
  sociable_seconds: Int = 0,
  seconds_in_company: Int = 0,
  is_let_down: Bool = false,
}

pub data Audit {
  layout: Layout,
  margin: u16,
  now: Int = 0,
  objects: List<Object> = [],
  travel: Map<(Int, Int), u32> = Map(),
  activities: List<Activity> = [],
  sprites: List<Sprite> = [],
  lying: Map<Int, Item> = Map(),
  // The items that are in nobody's plan, in the order that they became so.
  unclaimed: List<Item> = [],
  ids_seen: Set<Int> = Set(),
  // Whether anyone ended a walk or a step in the last second.
  has_news: Bool = false,
  // How often anyone has changed their route.
  detours: Int = 0,
  // How often an errand has let someone down, and how often they've become hopeful again.
  let_downs: Int = 0,
  recoveries: Int = 0,
  // How often the game has asked for fewer places than were held, and for just that many.
  too_few: Int = 0,
  just_enough: Int = 0,
}

pub fn triple(needs: Needs) -> [Int; 3] { [needs.hunger, needs.tiredness, needs.loneliness] }

fn levels_of(needs: Needs) -> [Int; 3] {
  [Int(needs.hunger) * 3600, Int(needs.tiredness) * 3600, Int(needs.loneliness) * 3600]
}

// Returns 0 half of the time.
fn some_of(edit rng: random.Rng, most: Int) -> u16 { u16(rng.below(2) * rng.below(most + 1)) }

fn some_rates(edit rng: random.Rng, most: Int) -> Needs {
  Needs {
    hunger: some_of(edit rng, most),
    tiredness: some_of(edit rng, most),
    loneliness: some_of(edit rng, most),
  }
}

fn Layout.some_points(self, edit rng: random.Rng) -> u16 {
  some_of(edit rng, 1000 / @grain) * @grain
}

fn Layout.some_needs(self, edit rng: random.Rng) -> Needs {
  Needs {
    hunger: @some_points(edit rng),
    tiredness: @some_points(edit rng),
    loneliness: @some_points(edit rng),
  }
}

fn some_activity(edit rng: random.Rng, id: Int) -> Activity {
  steps = List.filled_by(1 + rng.below(3), at => Step {
    action: actions[rng.below(3)],
    seconds: u32(1 + rng.below(25)),
    relief: some_rates(edit rng, 65535),
    company: some_of(edit rng, 65535),
    if_interrupted: if rng.below(2) == 0 { "half {at}" } else { none },
    makes: if rng.below(2) == 0 { "made {at}" } else { none },
  })

  leaves = if id > 0 and rng.below(2) == 0 {
    Mess { name: "mess", chore: rng.below(id) }
  } else {
    none
  }

  Activity {
    name: "{id}",
    steps,
    is_chore: rng.below(4) == 0,
    tidying: some_of(edit rng, 300),
    leaves,
  }
}

fn some_change(edit rng: random.Rng) -> Change {
  changes = Change.all.flat_map(change => List.filled(change.odds, change))
  changes[rng.below(changes.size)]
}

// Makes the same random change to the home and to the audit.
fn Audit.meddle(edit self, edit home: Home, change: Change, edit rng: random.Rng) {
  match change {
    :add_object => {
      offers = actions.filter(_ => rng.below(2) == 0)
      object = Object { name: "thing", places: u16(rng.below(3 + @layout.people)), offers }
      travel = List.filled_by(@objects.size, _ => u32(rng.below(5 * @layout.stride)))
      id = home.add_object(object, travel)
      for other, seconds in travel {
        (@travel[(id, other)], @travel[(other, id)]) = (seconds, seconds)
      }

      @objects.push(object)
    }
    :add_activity => {
      var activity = some_activity(edit rng, @activities.size)
      if @layout.people > 1 and not activity.is_chore {
        activity.people = u16(1 + rng.below(@layout.people))
      }

      _ = home.add_activity(activity)
      @activities.push(activity)
    }
    :add_resident => {
      personality = Personality {
        growth: some_rates(edit rng, 20_000),
        laziness: some_of(edit rng, 100),
        urgent_at: @layout.some_points(edit rng),
        tidiness: some_of(edit rng, 200),
      }

      needs = @layout.some_needs(edit rng)
      at = rng.below(@objects.size)
      _ = home.add_resident(Newcomer { name: "someone", personality, needs, at })
      @sprites.push(Sprite { personality, levels: levels_of(needs), at })
    }
    :add_mess => {
      (chore, at) = (rng.below(@activities.size), rng.below(@objects.size))
      id = home.add_mess(Mess { name: "sock", chore }, at)
      expect @ids_seen.add(id)
      @lying[id] = Item { id, name: "sock", at, activity: chore, progress: Progress {} }
      @unclaimed.push(@lying[id])
    }
    :set_travel => {
      pair = (rng.below(@objects.size), rng.below(@objects.size))
      seconds = u32(rng.below(9 * @layout.stride))
      home.set_travel(pair.0, pair.1, seconds)
      for edit sprite in @sprites {
        if is_ahead(sprite, pair.0, pair.1) and seconds > @travel[pair] { sprite.is_blocked = true }
      }

      @travel[pair] = seconds
    }
    :set_needs => {
      (id, needs) = (rng.below(@sprites.size), @layout.some_needs(edit rng))
      home.set_needs(id, needs)
      @sprites[id].levels = levels_of(needs)
    }
  }
}

// Sets an object's places. That has to be accepted, unless more errands than that have yet to
// finish with it.
fn Audit.change_places(edit self, edit home: Home, edit rng: random.Rng) {
  (id, places) = (rng.below(@objects.size), u16(rng.below(2 + @layout.people)))
  users = @sprites.count(sprite => sprite.errand?.route.has(id) else false)
  if users > places {
    expect home.set_places(id, places) fails :places_held(count) and count == users
    @too_few += 1
  } else {
    home.set_places(id, places)
    if users == places and 0 < places < @objects[id].places { @just_enough += 1 }
    @objects[id].places = places
  }

  @compare(home)
}

// Notes whether an errand that has just ended has let its resident down.
fn Audit.take_stock(edit self, ending: Event) {
  edit sprite = @sprites[ending.resident]
  if ending.reason.motive is :loneliness
      and sprite.sociable_seconds > 0
      and sprite.seconds_in_company == 0 {
    sprite.is_let_down = true
    @let_downs += 1
  } else if ending.action is :finish and sprite.is_let_down {
    sprite.is_let_down = false
    @recoveries += 1
  }

  (sprite.sociable_seconds, sprite.seconds_in_company) = (0, 0)
}

fn Audit.follow(edit self, event: Event) {
  if event.action is :finish | :abandon(_) | :call_off(_) { @take_stock(event) }

  edit sprite = @sprites[event.resident]
  steps = @activities[event.activity].steps
  expect event.time >= sprite.arrives
  expect sprite.activity == if event.action is :begin | :wait { none } else { event.activity }
  if event.action is not :wait {
    expect sprite.errand?.activity == event.activity and sprite.reason == event.reason
  }

  match event.action {
    :begin => {
      (sprite.activity, sprite.progress) = (event.activity, Progress {})
      if sprite.errand is some(errand) and errand.is_guest { sprite.progress = errand.progress }
    }
    :wait | :invite(_) => {}
    :wait_for_others => {
      expect not sprite.has_waited and not sprite.is_performing
      expect sprite.errand is some(errand)
        and errand.route == [sprite.at]
        and not errand.is_item_far
      sprite.has_waited = true
    }
    :call_off(_) => {
      expect sprite.holding is none
      (sprite.activity, sprite.is_performing) = (none, false)
    }
    :walk(walk) => {
      expect not sprite.is_performing and walk.from == sprite.at
      expect @travel.get((walk.from, walk.to)) == walk.seconds
      (sprite.at, sprite.arrives) = (walk.to, event.time + walk.seconds)
    }
    :pick_up(item) => {
      expect @lying.swap_remove(item.id) == item and sprite.holding is none
      expect item.at == sprite.at and item.activity == event.activity
      (sprite.holding, sprite.progress) = (item.id, item.progress)
      expect sprite.errand?.item == item
      if edit sprite.errand is some(errand) { errand.is_item_far = false }
    }
    :perform(task) => {
      expect task.object == sprite.at and task.step == sprite.progress.step
      expect @objects[task.object].offers.has(steps[task.step].action)
      expect task.seconds == steps[task.step].seconds - sprite.progress.seconds_done
      expect sprite.holding is not none or not @activities[event.activity].is_chore
      expect sprite.errand is some(errand)
        and errand.route[0] == task.object
        and not errand.is_item_far
      (sprite.is_performing, sprite.has_waited) = (true, false)
    }
    :put_down(item) => {
      is_finished = sprite.progress.step == steps.size
      expect item.at == sprite.at
      expect item.progress == if is_finished { Progress {} } else { sprite.progress }
      expect if sprite.holding.take() is some(id) { item.id == id } else { @ids_seen.add(item.id) }
      @lying[item.id] = item
      @unclaimed.push(item)
    }
    :use_up(item) => {
      expect sprite.holding.take() == item.id and sprite.progress.step == steps.size
    }
    :finish => {
      expect sprite.progress.step == steps.size and sprite.holding is none
      (sprite.activity, sprite.errand, sprite.switches) = (none, none, [])
    }
    :abandon(switch) => {
      expect switch.reason.score - switch.beaten_score >= max(Int(@margin), 1)
      expect switch.to != event.activity and sprite.holding is none
      sprite.switches.push(switch.reason.motive)
      expect sprite.switches.size <= 3
      (sprite.activity, sprite.is_performing) = (none, false)
    }
  }
}

// Follows the next event, which has to be this resident's.
fn Audit.follow_next(edit self, edit events: List<Event>, resident: Int) -> Event {
  expect events.first()?.resident == resident
  event = events.remove(0)
  @follow(event)
  event
}

// A detour has no event, so it shows in the reservations and the steps that follow.
fn Audit.take_detours(edit self) {
  for id in 0..@sprites.size {
    @sprites[id].errand = detour(self, id) else continue
    @detours += 1
  }
}

fn Audit.follow_begin(edit self, edit events: List<Event>, decision: Decision) {
  (id, errand, reason) = (decision.resident, decision.errand, decision.reason)
  @unclaimed.retain(item => item != errand.item)
  @sprites[id] = Sprite { ..@sprites[id], errand, reason, waiting_for: none, is_blocked: false }
  expect @follow_next(edit events, id).action is :begin
}

// Takes from the front of `events` what has to be said of an errand that ends early.
fn Audit.follow_drop(edit self, edit events: List<Event>, id: Int, ending: Action) {
  dropped = copy @sprites[id].errand else panic("only an errand can be dropped")
  if leftover(self, dropped) is some(name) {
    expect @follow_next(edit events, id).action is :put_down(item)
      and (item.name, item.activity) == (name, dropped.activity)
  }

  expect @follow_next(edit events, id).action == ending
  if dropped.is_item_far and dropped.item is some(item) { @unclaimed.push(item) }
  @sprites[id] = Sprite { ..@sprites[id], errand: none, has_waited: false, left_by: none }
  for edit sprite in @sprites {
    if edit sprite.errand is some(errand) { errand.party.retain(other => other != id) }
  }
}

fn Audit.follow_call_offs(edit self, edit events: List<Event>) {
  for id in 0..@sprites.size {
    leaver = @sprites[id].left_by else continue
    if @sprites[id].arrives <= @now { @follow_drop(edit events, id, :call_off(leaver)) }
  }
}

// Takes from the front of `events` just the choices that the referee makes, in the same order.
fn Audit.follow_choices(edit self, edit events: List<Event>) {
  var undecided = List.filled_by(@sprites.size, id => id)
  while next_decision(self, undecided) is some(decision) {
    (id, errand, reason) = (decision.resident, decision.errand, decision.reason)
    if copy @sprites[id].errand is some(dropped) {
      switch = Switch { to: errand.activity, reason, beaten_score: rate(self, id, dropped).score }
      @follow_drop(edit events, id, :abandon(switch))
      for other in dropped.party {
        if other != id { @sprites[other].left_by = id }
      }
    }

    @follow_begin(edit events, decision)
    for guest in errand.party.filter(other => other != id) {
      expect @follow_next(edit events, id).action == :invite(guest)
      @follow_begin(edit events, guest_part(self, guest, id, errand))
    }

    @follow_call_offs(edit events)
    undecided.retain(other => other != id and not errand.party.has(other))
  }

  for id in 0..@sprites.size {
    if @sprites[id].errand is not none { continue }
    wanted = wish(self, id)
    if wanted is some(decision) and decision.errand.activity != @sprites[id].waiting_for {
      event = @follow_next(edit events, id)
      expect (event.action, event.activity, event.reason)
        == (:wait, decision.errand.activity, decision.reason)
    }

    @sprites[id].waiting_for = wanted?.errand.activity
  }
}

// Follows one second's events. Some are from its start, and the rest are from its end.
fn Audit.follow_second(edit self, events: [Event], start: Int) {
  var opening = events.filter(event => event.time == start)
  var closing = events.filter(event => event.time == start + 1)
  expect events == opening + closing

  @now = start
  if @has_news or start % 10 == 0 {
    @follow_call_offs(edit opening)
    @take_detours()
    @follow_choices(edit opening)
  }

  for event in opening {
    expect event.action is :walk(_) | :pick_up(_) | :perform(_) | :wait_for_others
    @follow(event)
  }

  // Nobody with a plan stands about, unless it's for the others.
  for sprite in @sprites {
    expect (sprite.activity is not none)
      == (sprite.is_performing or sprite.arrives > start or sprite.has_waited)
    @check_gathering(sprite)
  }

  @has_news = @sprites.any(sprite => sprite.arrives == start + 1)
  @live_second()
  @follow_endings(edit closing)
  expect closing == []
}

fn Audit.check_gathering(self, sprite: Sprite) {
  errand = sprite.errand else return
  people = @activities[errand.activity].people
  party = errand.party.map(id => @sprites[id])
  if sprite.has_waited { expect party.any(other => not other.has_waited) }
  if people == 1 { return }

  // Only a walk outlasts someone's leaving.
  if party.size != people { expect sprite.arrives > @now }

  // A shared step is performed by everyone at once, at one object.
  if sprite.is_performing and errand.route.size == 1 {
    for other in party {
      expect other.is_performing
      expect (other.at, other.activity, other.progress)
        == (sprite.at, sprite.activity, sprite.progress)
    }
  }
}

// Takes from the front of `events` what has to be said of each activity that has just been done.
fn Audit.follow_endings(edit self, edit events: List<Event>) {
  for id in 0..@sprites.size {
    errand = copy @sprites[id].errand else continue
    if not errand.route.is_empty() { continue }

    if errand.item is some(item) { expect @follow_next(edit events, id).action == :use_up(item) }
    if copy @activities[errand.activity].leaves is some(mess) {
      expect @follow_next(edit events, id).action is :put_down(item)
        and (item.name, item.activity) == (mess.name, mess.chore)
    }

    expect @follow_next(edit events, id).action is :finish
  }
}

fn Audit.step_of(self, sprite: Sprite) -> Step? {
  if not sprite.is_performing { return none }
  @activities[try sprite.activity].steps[sprite.progress.step]
}

fn Audit.live_second(edit self) {
  for id, object in @objects {
    expect @sprites.count(sprite => sprite.is_performing and sprite.at == id) <= object.places
  }

  steps = @sprites.map(sprite => @step_of(sprite))
  sociable_at = List.filled_by(steps.size, id => {
    if (steps[id]?.company else 0) > 0 { @sprites[id].at } else { -1 }
  })

  for id, edit sprite in @sprites {
    var relief = [0, 0, 0]
    if steps[id] is some(step) {
      relief = triple(step.relief)
      if step.company > 0 {
        sprite.sociable_seconds += 1
        if sociable_at.count(at => at == sprite.at) >= 2 {
          relief[2] += step.company
          sprite.seconds_in_company += 1
        }
      }

      sprite.progress.seconds_done += 1
      if sprite.progress.seconds_done == step.seconds {
        (sprite.progress, sprite.is_performing) =
          (Progress { step: sprite.progress.step + 1 }, false)
        @has_news = true
      }

      if edit sprite.errand is some(errand) {
        errand.progress = sprite.progress
        if not sprite.is_performing { _ = errand.route.remove(0) }
      }
    }

    for need in 0..3 {
      level = sprite.levels[need] + triple(sprite.personality.growth)[need] - relief[need]
      sprite.levels[need] = level.clamp(0, 3_600_000)
    }
  }
}

fn Audit.compare(self, home: Home) {
  expect home.items() == @lying.values().sorted_by(item => item.id)

  var held = List<Int>()
  for id, sprite in @sprites {
    status = home.status(id)
    for need, points in triple(status.needs) { expect points == sprite.levels[need] / 3600 }
    expect (status.activity, status.at, status.carrying)
      == (sprite.activity, sprite.at, sprite.holding)
    if sprite.is_performing { expect status.reservations.has(sprite.at) }
    match status.posture {
      :standing => expect not sprite.is_performing and sprite.arrives <= home.time()
      :walking(seconds) => expect seconds > 0 and sprite.arrives == home.time() + seconds
      :performing => expect sprite.is_performing
    }

    // They only hold places that the rest of their present activity can use.
    steps = sprite.activity.map(activity => @activities[activity].steps) else []
    to_do = steps[sprite.progress.step.clamp(0, steps.size)..]
    expect status.reservations.size <= to_do.size
    for object in status.reservations {
      expect to_do.any(step => @objects[object].offers.has(step.action))
    }

    route = sprite.errand?.route else []
    expect status.reservations == Set.of(route).keys()
    expect status.gathering == (sprite.errand?.party else [])
    held.extend(status.reservations)
  }

  for id, object in @objects { expect held.count(each => each == id) <= object.places }
}

fn audited_events(layout: Layout, seed: u32) -> List<Event> { audited(layout, seed).1 }

// Returns the audit and the events of a random home's first 300 seconds, having checked each one.
fn audited(layout: Layout, seed: u32) -> (Audit, List<Event>) {
  var rng = random.new(seed), all = List<Event>()
  var audit = Audit { layout, margin: some_of(edit rng, 200) }
  var home = Home.new(audit.margin)
  for _ in 0..layout.objects { audit.meddle(edit home, :add_object, edit rng) }
  for _ in 0..3 + layout.people { audit.meddle(edit home, :add_activity, edit rng) }
  for _ in 0..layout.residents { audit.meddle(edit home, :add_resident, edit rng) }
  for _ in 0..layout.socks { audit.meddle(edit home, :add_mess, edit rng) }

  for _ in 0..20 {
    var in_one_frame = copy home, events = List<Event>()
    for _ in 0..15 {
      start = home.time()
      news = home.advance(1)
      audit.follow_second(news, start)
      audit.compare(home)
      events.append(news)
    }

    expect in_one_frame.advance(15) == events
    all.append(events)
    audit.meddle(edit home, some_change(edit rng), edit rng)
    for _ in 0..layout.doors { audit.meddle(edit home, :set_travel, edit rng) }
    for _ in 0..layout.breakages { audit.change_places(edit home, edit rng) }
  }

  (audit, all)
}

test "a cramped random home keeps every rule" (seed: u32) { _ = audited_events(:cramped, seed) }

test "a rambling random home keeps every rule" (seed: u32) {
  set_time_limit(120s)
  _ = audited_events(:rambling, seed)
}

test "a regular random home keeps every rule" (seed: u32) {
  set_time_limit(120s)
  _ = audited_events(:regular, seed)
}

test "a shifting random home keeps every rule" (seed: u32) {
  set_time_limit(120s)
  _ = audited_events(:shifting, seed)
}

test "a sociable random home keeps every rule" (seed: u32) {
  set_time_limit(120s)
  _ = audited_events(:sociable, seed)
}

test "a hectic random home keeps every rule" (seed: u32) {
  set_time_limit(120s)
  _ = audited_events(:hectic, seed)
}

test "a rickety random home keeps every rule" (seed: u32) {
  set_time_limit(120s)
  _ = audited_events(:rickety, seed)
}

test "the random homes are busy enough to try the rules" {
  events = List.filled_by(20, seed => audited_events(:cramped, u32(seed))).flat_map(each => each)
  expect events.count(event => event.action is :abandon(_)) >= 100
  expect events.count(event => event.action is :wait) >= 100
  expect events.count(event => event.action is :use_up(_)) >= 100
  expect events.count(event => event.action is :pick_up(item) and item.progress.seconds_done > 0)
    >= 20
}

test "in the rambling homes, residents go a long way to pick things up" {
  events = List.filled_by(20, seed => audited_events(:rambling, u32(seed))).flat_map(each => each)
  var walked = Map<Int, u32>(), long_errands = 0
  for event in events {
    if event.action is :begin { walked[event.resident] = 0 }
    if event.action is :walk(walk) { walked[event.resident] = walk.seconds }
    if event.action is :pick_up(_) and walked[event.resident] >= 20 { long_errands += 1 }
  }

  expect long_errands >= 40
}

test "in the cramped homes, residents are often let down, and often get over it" {
  audits = List.filled_by(40, seed => audited(:cramped, u32(seed)).0)
  expect audits.sum(audit => audit.let_downs) >= 20
  expect audits.sum(audit => audit.recoveries) >= 20
}

test "in the shifting homes, residents often change their route" {
  expect List.filled_by(20, seed => audited(:shifting, u32(seed)).0.detours).sum() >= 40
}

test "in the rickety homes, the game often wants places that are held, and routes still change" {
  set_time_limit(120s)
  audits = List.filled_by(20, seed => audited(:rickety, u32(seed)).0)
  expect audits.sum(audit => audit.too_few) >= 100
  expect audits.sum(audit => audit.just_enough) >= 20
  expect audits.sum(audit => audit.detours) >= 20
}

test "in the homes with gatherings, many are called off, and some of those after a walk" {
  set_time_limit(120s)
  layout: Layout = each(:sociable, :hectic)
  events = List.filled_by(60, seed => audited_events(layout, u32(seed))).flat_map(each => each)
  expect events.count(event => event.action is :invite(_)) >= 200
  expect events.count(event => event.action is :wait_for_others) >= 200
  expect events.count(event => event.action is :call_off(_)) >= 50

  var left_at = Map<Int, Int>(), late = 0
  for event in events {
    if event.action is :abandon(_) { left_at[event.resident] = event.time }
    if event.action is :call_off(leaver) and left_at[leaver] < event.time { late += 1 }
  }

  expect late >= 5
}
