# Reviews

## 2027-01-09, at 6d71ea5
Two bugs, both seen from C++ with the release build. Below, the margin is 100, and every object is
10 seconds from the others. Unless it says otherwise, residents start at a door with no places, and
have no growth, laziness 100 and `urgent_at` 750.

### Bug 1: residents can invite and walk out on each other for ever, and starve
**Input.** There's a bed (one place, "sleep"), a fridge (one, "snack") and a sofa (two, "chat").
- A nap is for one: "sleep" for 600 seconds, with tiredness relief 6000.
- "A snack and a chat" is for two: "snack" for 600 seconds, with hunger relief 6000, and then "chat"
  for 600, with `company` 3600.

Ana and Ben each have hunger 900, tiredness 800 and loneliness 400. Advance a day.

**The right answer.** Someone eats or sleeps. SPEC.md asks for residents who look after themselves
believably, and here the bed, the fridge and the sofa all stand unused.

**What it did.** It repeated these 40 seconds all day, with 8,639 `abandon` events and not one
`perform`:

    10 Ana abandons a nap (now 640) for a snack and a chat (hunger, 943), and invites Ben (136)
    20 Ben abandons a snack and a chat (now 136) for a nap (tiredness, 638), and Ana is called off
    30 Ben abandons a nap (now 640) for a snack and a chat (hunger, 943), and invites Ana (136)
    40 Ana abandons a snack and a chat (now 136) for a nap (tiredness, 638), and Ben is called off

Growth doesn't end it. With growth {70, 27, 45} there's still no `perform`, and both end the day
with every need at 1000. Each switch beats the margin and follows README.md, so a rule is at stake.

**A second input, with no contest for any object.** There's a table, a sofa and a TV, with two
places each. Each offers its own activity for two, of one 600-second step: dinner (hunger relief
3600), a chat (`company` 3600) and a film (tiredness relief 3600). As {hunger, tiredness,
loneliness}, Ana has {900, 400, 0}, Ben {400, 0, 900} and Cleo {0, 900, 400}. Ana invites Ben, who
leaves to invite Cleo, who leaves to invite Ana, and so on every 10 seconds. Nobody performs all
day. With the growth above, the first `perform` comes after 7 hours and some 2,650 abandoned plans.

Of 40,000 random homes with gatherings and everyday numbers, 15 abandoned over 40 plans in their
first half hour, and the worst 1,185. Of 40,000 without gatherings, none abandoned more than 12.
Random starting needs never brought it about in the demo's flat.

### Bug 2: a `wait` for company at an object with one place
**Input.** A sofa (two places, "lounge") is set to 1 place before any time passes. Lounging is for
one: "lounge" for 600 seconds, with tiredness relief 3600 and `company` 3600. Ana has tiredness 600,
and Ben has loneliness 600.

**The right answer.** Ben gets no `wait`. There can be no company on a sofa for one, so lounging is
worth nothing to him. housemates.h says that a `wait` is for someone who "would begin the activity
if other residents weren't in the way", and README.md that waiting goes by the new number of places.

**What it did.** At 0, "Ben is waiting for a turn at lounging (loneliness, 359)". Ana finishes at
610, and Ben never goes to the free sofa. The false `wait` can also hide a true one: in a home where
he was waiting for a taken bed too (249), the game wasn't told of that until 340.

### For the owner to decide
README.md or NOTES.md names each of these, but they could hurt a player.
- **Furniture can't break while it's held,** though the ticket says "whenever it likes". The wait
  can be far longer than NOTES.md's 16 hours, since nothing stops new sleepers from arriving. Trying
  `set_places(bunk bed, 0)` every second for 30 days in the demo's flat, it was refused for up to 26
  hours on end with five residents, and 85 hours with seven.
- **With no queue, the hungriest can starve.** Ben kept going back to the stove for tea, and Cleo to
  the table to read, 300 seconds apart. Ana, at hunger 1000, needed both for a meal, and didn't get
  to begin one in a day.
- **A shared step never moves, and a walk keeps its time.** While Ana cooked dinner for two, the
  walk to the table was set to a day. She took it, though a second table was free and 11 seconds
  away, and the way reopened 40 seconds after she set out. Ben stood waiting at hunger 900 for 24
  hours, and the table couldn't be put out of order.

### Also tried, with nothing wrong
- 10,000 random homes, with objects, activities, residents, messes, needs, walks and places changing
  as they ran. A fifth had the largest rates and times. There was no abort, overfull object, switch
  below the margin, or lost or doubled item, and long and short frames gave the same story. 300 of
  them also ran with the C++ caller under the address and undefined-behavior sanitizers.
- Empty names, a null `string_view`, and NULs, braces and newlines in text.
- Four homes on four threads at once, which all told the same story.
- Three years in the demo's flat, at a steady 10 s a year, with no pile of items.
- Many seats that each offer three sociable steps. A day for 8 residents took 2 s with 20 such
  seats, and 17 s with 40.

## 2027-01-09, a second review, at 4822bb0
Two more bugs, both seen from C++ with the release build. Neither needs a gathering, or any contest
for an object. The code hasn't changed since the first review, so its bugs still stand. The margin,
walks and residents are as it gives them, unless it says otherwise.

### Bug 3: hoping for company, a resident turns back from the phone for ever, and starves
**Input.** There's a sofa (two places, "lounge"), a phone (one, "call") and a fridge (one, "snack").
Each activity is for one.
- Lounging is "lounge" for 3600 seconds, with `company` 3600.
- A phone call is "call" for 600 seconds, with loneliness relief 3600.
- A snack is "snack" for 600 seconds, with hunger relief 3600.

Ana has hunger 600 and loneliness 1000. Ben has no needs. Advance 30 days.

**The right answer.** Ana makes a call and has a snack. SPEC.md asks for residents who look after
themselves believably, and the phone and the fridge are free all month. Without Ben, who never does
anything, she has finished both by 1220.

**What it did.** She sat down alone at 10, and then repeated this every 28 minutes, 1,552 times:

    1660 Ana abandons lounging (now 737) for a phone call (loneliness, 837)
    1660 Ana walks to the phone
    1670 Ana abandons a phone call (now 840) for lounging (loneliness, 987)
    1670 Ana walks to the sofa

She never called or ate, and ended with hunger 600 and loneliness 1000. Each switch beats the
margin and follows README.md, so a rule is at stake.

Growth needn't end it. With growth {70, 0, 45} for Ana and {70, 0, 0} for Ben, a loner, she didn't
eat for one second in 30 days, and ended with hunger and loneliness at 1000. If Ben gets lonely as
fast as she does, he joins her in the end. But if he's then locked out in a yard, 86,400 seconds
from everything, she still counts on him, and after a day she had neither called nor eaten.

### Bug 4: a resident chooses a plan that ends behind a locked door, and walks for a day
**Input.** There's a table (one place, "eat"), a fridge (one, "snack") and a sink (one, "rinse").
- A meal is "eat" for 600 seconds, with hunger relief 3600, and then "rinse" for 30.
- A snack is "snack" for 600 seconds, with hunger relief 3000.

Before any time passes, the game locks the sink away, by setting every walk to it to 86,400 seconds.
Ana has hunger 600, and it grows by 70. At 700 the game sets those walks back to 10.

**The right answer.** She has the snack, which scores 347, as she does if the sink has no places.
The day's walk is known when she chooses. README.md only sends someone on such a walk when their way
is blocked after they've chosen, and the owner's ticket at 4ecb2ff calls a needless one a fault.

**What it did.** She began the meal with a score of 359, just as if the sink were 10 seconds away.
At 610 she set out on the day's walk, for a step that's worth nothing to her. She was at hunger 1000
for the last 10 hours of it, and on arriving at 87010 she abandoned the meal without rinsing.

### For the owner to decide
Each of these follows the documented rules, but could hurt a player or the game's developer.
- **The end of a shared meal can lie there for good.** In the demo's flat, a diner was made tired 30
  seconds before the end of a dinner for two. That "half-eaten dinner" was still there a year later.
  In a flat of two, `tidying` 1000 made no difference. Clearing it takes a willing guest, who gets
  too little from the last seconds, and nothing from tidying.
- **Writing needs back stops them growing.** `status` rounds down, and `set_needs` sets all three,
  so the demo's way of changing one need takes up to a point off the others. Done every 30 seconds
  for 10 hours, with growth {70, 27, 45}, needs of 100 stayed at 100. They should have reached
  {800, 370, 550}. Nothing warns of it.
- **A keen guest who's far away stops a chat between two who are near.** A chat for two takes 600
  seconds on a sofa, with `company` 3600. Ana (loneliness 380) and Ben (300) have one at once. Add
  Cleo (380), 1800 seconds from everything, and there's no event all day. Cleo is the keenest guest,
  and isn't worth Ana's wait.
- **Queueing events can abort the game.** Copying each `Event` into a `std::vector`, and explaining
  it in a later frame, stopped the process at a `put_down`. An event points into its freed list. A
  comment in housemates.hpp says so, but README.md, which suggests animating each event, doesn't.
- **A gathering with sociable earlier steps is slow in a big home.** Take 8 lonely residents, and
  one activity for two, of three steps with `company`, which every seat offers. A day took 9 s with
  10 four-place seats, 40 s with 20, and over 3 minutes with 40, where one `advance(1)` took up to
  72 ms. With just the shared step, it took 2 s with 40. README.md gives 13 s for 160 objects.

### Also tried, with nothing wrong
- A home as a global that runs before `main`, on a fiber with a 16 KB stack, in a forked child, and
  passed to a new thread for every frame, with its events freed on another. All told the same story.
- 4,000 homes made and destroyed, with refused calls, and no leak. The library links into a shared
  object, and README.md's example builds without a warning and runs.
- Twelve households of three to five in the demo's flat, for 360 days each, half of them with a need
  suddenly raised about once a day. A need was almost never at 1000, and items didn't pile up.
