# Notes

## Open questions about the spec
- **Is a feature still "colliding" once everything else in its slot has moved out?** We say no. It
  already has a weight to itself, so it stays, and the private slot goes to the next feature in
  line. The other reading would move every frequent feature that collided at the start.
- **Should the report count features that only the held-back trips have?** We say no: collisions are
  counted in the training trips, and such a feature uses the slot that it hashes to. So
  `--private-slots 500000` reports no collisions, though 24,572 of the 250,000 held-back trips have
  a new feature that borrows another's weight. The report could have a row for those.
- **Should private slots be kept when they make the error worse?** We keep them, since the spec
  chooses by frequency alone, and nothing holds back a rare feature's weight. With
  `--trips 2000 --epochs 200 --slots 16`, they raise the log loss from 0.200 to 0.222. A least
  frequency or a penalty on large weights would be the alternative.
- **Where do the "made-up trips" come from?** The command makes them up from a seed. It reads no
  file of trips, and doesn't save the model.

## Rules that must always hold
1. Each feature uses exactly one weight: its private one if it has one, and otherwise the one in
   the slot that it hashes to.
2. No other feature ever uses a private weight.
3. Private slots go to colliding features, most frequent first, and ties are always settled the
   same way. No feature is left sharing while one behind it in line has a private slot.
4. No private slot is wasted. Each one ends a collision, and none stays empty while a collision
   remains.
5. Trips held back for testing never influence the weights or the choice of slots.
6. The reported errors and collisions are the true ones, and the same options always give the same
   report.

## Other rules
- In a tie, the lower district is ahead, then the earlier hour, then the weather (clear, drizzle,
  storm, fog), then the road (street, avenue, highway, cobbles, dirt). A feature that leaves a field
  out is ahead of one that has it.
- No feature is too rare for a private slot, if there's room when its turn comes.
- The held-back trips are the ones that are made up after the training trips.
- "Average claim rate" is that of the training trips, counting one more trip with a claim and one
  more without, so that it's never 0 or 1.
- The model also has a bias, which isn't a feature and takes no slot.
- The second model is trained from the start, exactly as the first was, so with `--private-slots 0`
  they're the same.
- The report's "private slots" are those in use, which may be fewer than `--private-slots`.
- Shares are rounded to two places, so "0.00%" can appear while a few collisions remain.
- A list of features that would be empty is left out of the report.
