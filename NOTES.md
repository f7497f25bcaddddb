# Notes

## Open questions
- **Is the margin enough to make someone switch?** The spec says "only when", and also that plans are
  abandoned "when needs become urgent". We ask for both, since the last minute of any meal is worth
  almost nothing and would otherwise never be eaten. A personality with `urgent_at` 0 drops a plan
  for any need that wins by the margin.
- **Does a half-cooked meal block the stove?** We say no. Only residents take up places, so a mess
  can't lock everyone out of the kitchen.

## Rules that must always hold
1. An object never has more users than places.
2. An abandoned plan releases all its reservations.
3. A resident switches activities only when another beats the current one by the set margin.
4. Nobody benefits from a step that they didn't perform.
5. A dish or a half-cooked meal stays until someone finishes with it. It never vanishes or doubles,
   and the work that went into it is kept.
6. The same time gives the same story, however the game cuts it into frames.
