# Notes

## Open questions
- **Does "places anchors first" put every anchor before any companion?** Here each anchor is placed
  together with its required companions, and only the optional ones wait for all the anchors.
  Otherwise a later anchor could take the space of an earlier one's required companion.
- **How much of an access side has to be reachable?** Here it's one stretch as long as the walking
  width, or the whole side if that's shorter. Otherwise a nightstand could never stand beside a bed.

## Rules that must always hold
1. Two objects on the same surface never overlap, and none hangs over its surface's edge.
2. Nothing stands where a door swings.
3. From the entrance, I can walk to every door and every access side, at the walking width.
4. An object is never there without all of its required companions.
5. Each object really stands as the rule that's given for it says.
6. Every wish is either met or reported, and is only said not to fit if it doesn't.
