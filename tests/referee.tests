// Says what each resident ought to choose. It's written from README.md and NOTES.md, and is meant
// to be slow and obvious: it lists every route for every item and activity, and skips nothing. It
// must call none of the library's code, or a slip there would be in both.

import ../src/items { Item, Progress }
import ../src/scoring { Motive, Reason }
import ./audit { Audit, Sprite, triple }

const motives: List<Motive> = [:hunger, :tiredness, :loneliness, :tidiness]

// What's left of an activity.
pub data Errand {
  activity: Int,
  progress: Progress = Progress {},
  // An object for each step, from `progress` on.
  route: List<Int> = [],
  // The item that's being carried on with, and whether it still has to be fetched.
  item: Item? = none,
  is_item_far: Bool = false,
  // Who's still in its gathering, and whether this is a guest's part in it.
  party: List<Int> = [],
  is_guest: Bool = false,
}

pub data Decision { resident: Int, errand: Errand, reason: Reason }

// A stretch of sociable time, in seconds from now.
data Visit { from: Int, until: Int }

// Returns the next decision that these residents would make between them, if any.
pub fn next_decision(audit: Audit, undecided: [Int]) -> Decision? {
  not_walking = undecided.filter(id => audit.sprites[id].arrives <= audit.now)
  var idle = Map<Int, Decision?>()
  for id, sprite in audit.sprites {
    if sprite.errand is none and audit.layout.people > 1 {
      idle[id] = best_option(audit, id, Map())
    }
  }

  first_of_the_best(not_walking.filter_map(id => best_option(audit, id, idle)))
}

// `idle` has those who can be asked, with the plan for one that each would begin.
fn best_option(audit: Audit, id: Int, idle: Map<Int, Decision?>) -> Decision? {
  open = options(audit, id, room_for(audit, id), idle)
  first_of_the_best(open.filter(option => is_takeable(audit, option)))
}

// Returns what a guest would do in a host's errand, scored as if just the two of them were coming.
pub fn guest_part(audit: Audit, guest: Int, host: Int, hosted: Errand) -> Decision {
  steps = audit.activities[hosted.activity].steps
  last = hosted.route.size - 1
  errand = Errand {
    activity: hosted.activity,
    progress: if last == 0 { hosted.progress } else { Progress { step: steps.size - 1 } },
    route: [hosted.route[last]],
    party: hosted.party,
    is_guest: true,
  }

  (own, hosts) = (unhindered(audit, guest, errand)[0], unhindered(audit, host, hosted)[last])
  stay = if own.from > hosts.from { own } else { hosts }
  Decision { resident: guest, errand, reason: rate_stays(audit, guest, errand, [stay]) }
}

// Returns a host's errand with its guests, if enough of them are willing.
fn with_party(audit: Audit, host: Int, errand: Errand, idle: Map<Int, Decision?>) -> Errand? {
  var willing = List<Decision>()
  for id, alone in idle {
    part = guest_part(audit, id, host, errand)
    if id != host
        and F64(part.reason.score) > F64(audit.sprites[id].personality.laziness) / 2.0
        and part.reason.score >= (alone?.reason.score else 0) {
      willing.push(part)
    }
  }

  var party: List<Int> = [host]
  while party.size < audit.activities[errand.activity].people {
    party.push(
      (try first_of_the_best(willing.filter(each => not party.has(each.resident)))).resident
    )
  }

  Errand { ..errand, party }
}

// Returns the best of the routes to each object that has room for a whole gathering.
fn pick_venue(audit: Audit, host: Int, routes: [Errand], idle: Map<Int, Decision?>) -> Errand? {
  var venues = List<Errand>()
  for object in 0..audit.objects.size {
    ending_here = routes.filter(each => {
      each.route.last() == object
        and places_left(audit, host, object) >= audit.activities[each.activity].people
    })

    attended = ending_here.filter_map(each => with_party(audit, host, each, idle))
    if pick_route(audit, host, attended) is some(errand) { venues.push(errand) }
  }

  best = try venues.map(each => rate(audit, host, each).score).max()
  venues.retain(each => rate(audit, host, each).score == best)
  least = try venues.map(each => walks(audit, host, each).sum()).min()
  venues.first_where(each => walks(audit, host, each).sum() == least)
}

// Says whether a resident has yet to set out on this walk.
pub fn is_ahead(sprite: Sprite, from: Int, to: Int) -> Bool {
  errand = sprite.errand else return false
  var path: List<Int> = [sprite.at]
  if errand.is_item_far and errand.item is some(item) { path.push(item.at) }
  path.extend(errand.route)
  from != to and any at in 1..path.size { (path[at - 1], path[at]) == (from, to) }
}

// Returns a resident's errand by another route, if they ought to take one now.
pub fn detour(audit: Audit, id: Int) -> Errand? {
  sprite = audit.sprites[id]
  if not sprite.is_blocked or sprite.arrives > audit.now { return none }

  errand = try sprite.errand
  routes = every_route(audit, Errand { ..errand, route: [] }, room_for(audit, id))
    .filter(each => not sprite.is_performing or each.route[0] == sprite.at)
    .filter(each => errand.party.is_empty() or each.route.last() == errand.route.last())
  picked = try pick_route(audit, id, routes)
  if walks(audit, id, picked).sum() < walks(audit, id, errand).sum() { picked } else { none }
}

// Says of each object whether the others have left a place there.
fn room_for(audit: Audit, id: Int) -> List<Bool> {
  List.filled_by(audit.objects.size, object => places_left(audit, id, object) > 0)
}

fn places_left(audit: Audit, id: Int, object: Int) -> Int {
  holders = housemates(audit, id).count(other => other.errand?.route.has(object) else false)
  audit.objects[object].places - holders
}

// Returns what an idle resident would do if nobody were in the way.
pub fn wish(audit: Audit, id: Int) -> Decision? {
  has_room = audit.objects.map(object => object.places > 0)
  var roomy = copy audit
  for edit object in roomy.objects {
    if object.places >= 2 { object.places = 65535 }
  }

  first_of_the_best(
    options(roomy, id, has_room, Map()).filter(option => is_takeable(audit, option))
  )
}

// Returns the name of what has to be put down if an errand is dropped now.
pub fn leftover(audit: Audit, errand: Errand) -> Text? {
  if errand.is_item_far or errand.is_guest { return none }

  var name = errand.item?.name
  for at, step in audit.activities[errand.activity].steps {
    if at < errand.progress.step { name = step.makes else step.if_interrupted else name }
    if at == errand.progress.step and errand.progress.seconds_done > 0 {
      name = step.if_interrupted else name
    }
  }

  name
}

fn first_of_the_best(decisions: [Decision]) -> Decision? {
  best = try decisions.map(each => each.reason.score).max()
  decisions.first_where(each => each.reason.score == best)
}

fn is_takeable(audit: Audit, option: Decision) -> Bool {
  sprite = audit.sprites[option.resident]
  if option.reason.score <= sprite.personality.laziness { return false }

  current = sprite.errand else return true
  need = motives[..3].find(option.reason.motive) else return false
  lead = option.reason.score - rate(audit, option.resident, current).score
  option.errand.activity != current.activity
    and sprite.levels[need] / 3600 >= sprite.personality.urgent_at
    and sprite.switches.all(used => used != option.reason.motive)
    and lead > 0
    and lead >= audit.margin
}

// Returns everything that a resident could begin, in the order that wins a tie.
fn options(audit: Audit, id: Int, has_room: [Bool], idle: Map<Int, Decision?>) -> List<Decision> {
  var errands = audit.unclaimed.map(item => {
    Errand { activity: item.activity, progress: item.progress, item, is_item_far: true }
  })

  for activity in 0..audit.activities.size {
    if not audit.activities[activity].is_chore { errands.push(Errand { activity }) }
  }

  errands.filter_map(unrouted => {
    routes = every_route(audit, unrouted, has_room)
    is_for_one = audit.activities[unrouted.activity].people == 1
    picked = if is_for_one {
      pick_route(audit, id, routes)
    } else {
      pick_venue(audit, id, routes, idle)
    }

    errand = try picked
    Decision { resident: id, errand, reason: rate(audit, id, errand) }
  })
}

// Each sociable step in turn settles on an object, and the shortest route that's left is taken.
fn pick_route(audit: Audit, id: Int, routes: [Errand]) -> Errand? {
  var left = routes.sorted_by(each => (walks(audit, id, each).sum(), each.route))
  shortest = copy try left.first()
  for at, step in audit.activities[shortest.activity].steps[shortest.progress.step..] {
    if step.company == 0 { continue }

    // A tie goes to the shortest route's object, and then to the one that was added first.
    objects = [left[0].route[at]] + List.filled_by(audit.objects.size, object => object)
    through_each = objects.filter_map(object => left.first_where(each => each.route[at] == object))
    settled = (try through_each.min_by(each => -rate(audit, id, each).score)).route[at]
    left.retain(each => each.route[at] == settled)
  }

  left[0]
}

fn every_route(audit: Audit, errand: Errand, has_room: [Bool]) -> List<Errand> {
  next = errand.progress.step + errand.route.size
  step = audit.activities[errand.activity].steps.get(next) else return [errand]

  var all = List<Errand>()
  for id, object in audit.objects {
    if has_room[id] and object.offers.has(step.action) {
      all.append(every_route(audit, Errand { ..errand, route: errand.route + [id] }, has_room))
    }
  }

  all
}

// Returns the seconds of walking before each step. The first includes the way round by the item.
fn walks(audit: Audit, id: Int, errand: Errand) -> List<Int> {
  here = audit.sprites[id].at
  start = if errand.is_item_far { errand.item?.at else here } else { here }
  List.filled_by(errand.route.size, at => {
    if at == 0 {
      walk(audit, here, start) + walk(audit, start, errand.route[0])
    } else {
      walk(audit, errand.route[at - 1], errand.route[at])
    }
  })
}

fn walk(audit: Audit, from: Int, to: Int) -> Int {
  if from == to { 0 } else { audit.travel[(from, to)] }
}

// Returns the seconds that each remaining step takes.
fn durations(audit: Audit, errand: Errand) -> List<Int> {
  steps = audit.activities[errand.activity].steps[errand.progress.step..]
  var seconds = steps.map(step => Int(step.seconds))
  if not seconds.is_empty() { seconds[0] -= errand.progress.seconds_done }
  seconds
}

// Returns what the rest of an errand is worth to a resident, and why.
pub fn rate(audit: Audit, id: Int, errand: Errand) -> Reason {
  rate_stays(audit, id, errand, timetable(audit, id, errand))
}

fn rate_stays(audit: Audit, id: Int, errand: Errand, stays: [Visit]) -> Reason {
  sprite = audit.sprites[id]
  activity = audit.activities[errand.activity]

  var parts = [0, 0, 0, 0], levels = sprite.levels
  for at, step in activity.steps[errand.progress.step..] {
    stay = stays[at]
    as_if_from = stay.from + walks(audit, id, errand)[at + 1..].sum()
    for need in 0..3 {
      per_second = triple(step.relief)[need] - triple(sprite.personality.growth)[need]
      company = if need == 2 and activity.people > 1 and at == stays.size - 1 {
        stay.until - stay.from
      } else if need == 2 and step.company > 0 {
        company_seconds(audit, id, errand.route[at], stay)
      } else {
        0
      }

      eased =
        (per_second * (stay.until - stay.from) + company * step.company).clamp(0, levels[need])
      parts[need] += later(discomfort(levels[need]) - discomfort(levels[need] - eased), as_if_from)
      levels[need] -= eased
    }
  }

  if errand.item is not none {
    tidying = Int(activity.tidying) * sprite.personality.tidiness / 100
    parts[3] = later(tidying, stays[stays.size - 1].until)
  }

  var for_urgent = [0, 0, 0, 0]
  for need in 0..3 {
    if sprite.levels[need] / 3600 >= sprite.personality.urgent_at { for_urgent[need] = parts[need] }
  }

  counted = if for_urgent.sum() > sprite.personality.laziness { for_urgent } else { parts }
  largest = counted.find_where(part => counted.all(other => other <= part)) else panic("one is")
  Reason { motive: motives[largest], score: parts.sum() }
}

// This is points² / 1000.
fn discomfort(level: Int) -> Int { level * level / (3600 * 3600 * 1000) }

fn later(worth: Int, seconds: Int) -> Int { worth * 3600 / (3600 + seconds) }

fn housemates(audit: Audit, id: Int) -> List<Sprite> {
  audit.sprites[..id] + audit.sprites[id + 1..]
}

// Returns when a resident would perform each step of an errand, given who they have to wait for.
fn timetable(audit: Audit, id: Int, errand: Errand) -> List<Visit> {
  var stays = unhindered(audit, id, errand)
  for other in errand.party {
    if other == id { continue }

    // Someone who has no errand yet is about to be invited.
    part = audit.sprites[other].errand else guest_part(audit, other, id, errand).errand
    theirs = unhindered(audit, other, part)[part.route.size - 1]
    if theirs.from > stays[stays.size - 1].from { stays[stays.size - 1] = theirs }
  }

  stays
}

// Returns when they would if they waited for nobody, after any walk that they're on.
fn unhindered(audit: Audit, id: Int, errand: Errand) -> List<Visit> {
  (walking, working) = (walks(audit, id, errand), durations(audit, errand))
  delay = max(audit.sprites[id].arrives - audit.now, 0)
  List.filled_by(working.size, at => {
    from = delay + walking[..at + 1].sum() + working[..at].sum()
    Visit { from, until: from + working[at] }
  })
}

// Returns each time that one of the others plans to be sociable at an object.
fn planned_company(audit: Audit, id: Int, object: Int) -> List<Visit> {
  var visits = List<Visit>()
  for other, sprite in audit.sprites {
    errand = sprite.errand else continue
    if sprite.left_by is not none or errand.party.has(id) { continue }
    for at, step in audit.activities[errand.activity].steps[errand.progress.step..] {
      if other != id and step.company > 0 and errand.route[at] == object {
        visits.push(timetable(audit, other, errand)[at])
      }
    }
  }

  visits
}

// Returns when a housemate could first be free to join someone at an object.
fn first_visitor(audit: Audit, id: Int, object: Int) -> Int? {
  var free_from = List<Int>()
  for other, sprite in audit.sprites {
    if other == id { continue }
    free_from.push(
      sprite.errand.map(errand => done_with(audit, other, errand, errand.route.size - 1)) else 0
    )
  }

  free_from.min()
}

// Returns when each of the others who hold a place at an object will be done with it.
fn departures(audit: Audit, id: Int, object: Int) -> List<Int> {
  var times = List<Int>()
  for other, sprite in audit.sprites {
    errand = sprite.errand else continue
    last = errand.route.find_last_where(each => each == object) else continue
    if other != id { times.push(done_with(audit, other, errand, last)) }
  }

  times
}

// Returns when a resident will have finished a step of their errand, or be called off from it.
fn done_with(audit: Audit, id: Int, errand: Errand, at: Int) -> Int {
  sprite = audit.sprites[id]
  if sprite.left_by is none {
    timetable(audit, id, errand)[at].until
  } else {
    sprite.arrives - audit.now
  }
}

fn company_seconds(audit: Audit, id: Int, object: Int, stay: Visit) -> Int {
  if audit.objects[object].places < 2 { return 0 }

  (company, visitor) = (planned_company(audit, id, object), first_visitor(audit, id, object))
  leaving = departures(audit, id, object)
  var planned = 0, hoped_for = 0
  for second in stay.from..stay.until {
    has_room_for_two = leaving.count(time => time > second) + 2 <= audit.objects[object].places
    if company.any(visit => visit.from <= second < visit.until) {
      planned += 1
    } else if visitor is some(from) and from <= second and has_room_for_two {
      hoped_for += 1
    }
  }

  if audit.sprites[id].is_let_down { planned } else { planned + hoped_for / 4 }
}
