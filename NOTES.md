# Notes

## Rules that must always hold
1. **Places.** An object never has more users than places, whatever routes they take. A shared step
   is only ever performed by all of its people at once, at one object, each in a place of their own.
2. **Reservations.** An abandoned plan releases all its reservations, and a new route leaves no
   place held that it doesn't need. Once someone leaves a gathering, nobody goes on working, waiting
   or holding a place for it, except to finish a walk.
3. **Switching.** A resident switches activities only when another beats the current one by the set
   margin, and never abandons more than three plans without finishing one. Nothing else ends a plan
   early, except that a gathering is called off when someone leaves it.
4. **Gains.** Nobody benefits from a step that they didn't perform, so a guest gains nothing from
   waiting or from the host's work.
5. **Work.** A dish or a half-cooked meal stays until someone finishes with it, and never vanishes
   or doubles. Once abandoning a plan would leave an item, abandoning it any later leaves one too.
   Neither an item nor a new route skips, repeats or loses any work.
6. **Hope.** Someone who's let down never counts on company that nobody has planned.
7. **Frames.** The same time gives the same story, however the game cuts it into frames.
8. **Copies.** A copied event or item never changes, whatever the game does afterwards.

## Other rules that a player would notice

### Choosing
- Nobody changes their mind in the middle of a walk, since travel times are only known from objects.
- The resident whose new plan scores most chooses first. A tie goes to whoever moved in first.
- Between equal plans, an item wins: the one that has lain longest since it was last in anyone's
  plan. Otherwise the activity that was added first wins.
- A plan's motive is whatever adds most to its score. But if what it does for urgent needs is enough
  to beat the resident's laziness, only those count. A tie goes to hunger, then tiredness, then
  loneliness, then tidiness.
- A switch is barred by the motive of the plan as it would be chosen. No other route or object is
  tried in search of a motive that's allowed.
- Relief that's slower than a need's growth slows it down, but is no reason to choose the activity.
- A step runs its full time even if the need is already met, unless the plan is abandoned.

### Waiting
- An idle resident gets a `wait` for the best plan for one that's taken, even if they'd rather host,
  and even if it's a gathering that has the places. It reserves nothing.
- A wait ends, with no event, once residents notice that an object that it needs is out of order. If
  the object is mended and the plan is still taken, there's a new `wait`.

### Company
- Company that a housemate has planned counts in full towards a score, for the seconds that they'll
  be there. The other seconds count for a quarter, from when a housemate could be free and there'd
  be a place for them, or for nothing if the resident is let down.
- Later walking only changes how much a step is discounted. Its company is still counted for the
  seconds in which it would really be performed.
- Only a second in which `company` applies counts as having had company. A housemate who's asleep on
  the same sofa doesn't, and nor does a shared step without `company`.

### Routes
- A plan takes the route with the least walking in all, unless it scores more with a sociable step
  at another object. Those steps are settled one by one, in order. Any other tie goes to the object
  that was added first.
- A host's earlier steps are routed in the same way, for each object that the shared step could be
  at. They only go out of their way for company if enough guests would still come.
- A blocked resident's new route is picked in the same way too. If that one isn't less walking, they
  keep the route that they have, and don't try the next best.
- Blocked residents look for a new route before anyone chooses a plan, once each, in the order that
  they moved in. Their own places count as free, and one that they give up is free at once.
- A step that's being performed never moves. The partly done step of an item that someone is
  fetching or carrying can, since they haven't begun it.

### Items
- A plan that's abandoned or called off leaves its item where the resident stands. It's named by the
  latest step that has work in it and gives a name. A partly done step gives its `if_interrupted`,
  and a finished one gives its `makes`, or else its `if_interrupted`. If no step gives a name, an
  item that was picked up keeps its own. Otherwise nothing is left, and the activity starts afresh
  next time.
- Items belong to nobody and never spoil, and the fridge never runs out.
- An item takes no place at an object, so a half-cooked meal doesn't block the stove. Nor does
  someone who's standing beside the object, or picking an item up from it.

### Gatherings
- A guest compares an invitation with what they could begin as things stand, before a busy host
  gives up any places.
- Someone who weighs leaving a gathering can't ask the rest of it, or count on their places or on
  the company that they'd planned.
- In any second, `wait_for_others` and a shared step's `perform` come after everyone has set out.
- Each `call_off` comes after the `begin` of whoever left, and after their invitations. Those who
  are called off together are told in the order that they moved in.
- Someone who's walking to a gathering that's off is no company to plan for. The others expect them,
  and their places, to be free when they arrive.
- That walker's `call_off` comes at the start of the second after the walk, with that second's
  choices, so the next `advance` returns it if the walk ended with the last one. They hold their
  places until then, and `set_places` can't take those away.
