# Reviews

## 2027-01-09, at 6d71ea5
Two bugs, both seen from C++ with the release build. Below, the margin is 100, and every object is
10 seconds from the others. Unless it says otherwise, residents start at a door with no places, and
have no growth, laziness 100 and `urgent_at` 750.

### Bug 1: residents can invite and walk out on each other for ever, and starve
**Input.** There's a bed (one place, "sleep"), a fridge (one, "snack") and a sofa (two, "chat").
- A nap is for one: "sleep" for 600 seconds, with tiredness relief 6000.
- "A snack and a chat" is for two: "snack" for 600 seconds, with hunger relief 6000, and then "chat"
  for 600, with `company` 3600.

Ana and Ben each have hunger 900, tiredness 800 and loneliness 400. Advance a day.

**The right answer.** Someone eats or sleeps. SPEC.md asks for residents who look after themselves
believably, and here the bed, the fridge and the sofa all stand unused.

**What it did.** It repeated these 40 seconds all day, with 8,639 `abandon` events and not one
`perform`:

    10 Ana abandons a nap (now 640) for a snack and a chat (hunger, 943), and invites Ben (136)
    20 Ben abandons a snack and a chat (now 136) for a nap (tiredness, 638), and Ana is called off
    30 Ben abandons a nap (now 640) for a snack and a chat (hunger, 943), and invites Ana (136)
    40 Ana abandons a snack and a chat (now 136) for a nap (tiredness, 638), and Ben is called off

Growth doesn't end it. With growth {70, 27, 45} there's still no `perform`, and both end the day
with every need at 1000. Each switch beats the margin and follows README.md, so a rule is at stake.

**A second input, with no contest for any object.** There's a table, a sofa and a TV, with two
places each. Each offers its own activity for two, of one 600-second step: dinner (hunger relief
3600), a chat (`company` 3600) and a film (tiredness relief 3600). As {hunger, tiredness,
loneliness}, Ana has {900, 400, 0}, Ben {400, 0, 900} and Cleo {0, 900, 400}. Ana invites Ben, who
leaves to invite Cleo, who leaves to invite Ana, and so on every 10 seconds. Nobody performs all
day. With the growth above, the first `perform` comes after 7 hours and some 2,650 abandoned plans.

Of 40,000 random homes with gatherings and everyday numbers, 15 abandoned over 40 plans in their
first half hour, and the worst 1,185. Of 40,000 without gatherings, none abandoned more than 12.
Random starting needs never brought it about in the demo's flat.

### Bug 2: a `wait` for company at an object with one place
**Input.** A sofa (two places, "lounge") is set to 1 place before any time passes. Lounging is for
one: "lounge" for 600 seconds, with tiredness relief 3600 and `company` 3600. Ana has tiredness 600,
and Ben has loneliness 600.

**The right answer.** Ben gets no `wait`. There can be no company on a sofa for one, so lounging is
worth nothing to him. housemates.h says that a `wait` is for someone who "would begin the activity
if other residents weren't in the way", and README.md that waiting goes by the new number of places.

**What it did.** At 0, "Ben is waiting for a turn at lounging (loneliness, 359)". Ana finishes at
610, and Ben never goes to the free sofa. The false `wait` can also hide a true one: in a home where
he was waiting for a taken bed too (249), the game wasn't told of that until 340.

### For the owner to decide
README.md or NOTES.md names each of these, but they could hurt a player.
- **Furniture can't break while it's held,** though the ticket says "whenever it likes". The wait
  can be far longer than NOTES.md's 16 hours, since nothing stops new sleepers from arriving. Trying
  `set_places(bunk bed, 0)` every second for 30 days in the demo's flat, it was refused for up to 26
  hours on end with five residents, and 85 hours with seven.
- **With no queue, the hungriest can starve.** Ben kept going back to the stove for tea, and Cleo to
  the table to read, 300 seconds apart. Ana, at hunger 1000, needed both for a meal, and didn't get
  to begin one in a day.
- **A shared step never moves, and a walk keeps its time.** While Ana cooked dinner for two, the
  walk to the table was set to a day. She took it, though a second table was free and 11 seconds
  away, and the way reopened 40 seconds after she set out. Ben stood waiting at hunger 900 for 24
  hours, and the table couldn't be put out of order.

### Also tried, with nothing wrong
- 10,000 random homes, with objects, activities, residents, messes, needs, walks and places changing
  as they ran. A fifth had the largest rates and times. There was no abort, overfull object, switch
  below the margin, or lost or doubled item, and long and short frames gave the same story. 300 of
  them also ran with the C++ caller under the address and undefined-behavior sanitizers.
- Empty names, a null `string_view`, and NULs, braces and newlines in text.
- Four homes on four threads at once, which all told the same story.
- Three years in the demo's flat, at a steady 10 s a year, with no pile of items.
- Many seats that each offer three sociable steps. A day for 8 residents took 2 s with 20 such
  seats, and 17 s with 40.
