# Notes

## Open questions about the spec
- **What is a seam?** Here it's any stretch of a carton's side that faces another carton of its layer, however wide the gap, so leaving gaps doesn't get columns past the rule. Two seams clash if they're parallel, run beside each other for at least 1 mm, and are the offset apart or less. Seams that cross are allowed. The rule forbids some familiar patterns that share a short stretch of seam, so a pallet may hold less than a pattern book says.
- **May a robot take any carton that's due?** It's assumed so, as from an accumulating conveyor. If only the first can be reached, the planner has to change.
- **Should plans outlast a restart?** The spec doesn't ask for it, so nothing is saved. After a restart no pallet is open, and robots wait until an operator has cleared the cell and opened one.
- **May a layer mix heights?** It may. The next layer starts at the top of the tallest carton, and only cartons of that height count as support.

## Rules that must always hold
1. No two cartons on a pallet overlap, whether placed or planned, and none overhangs its edge.
2. Every carton above the first layer rests on at least the configured share of its footprint, on cartons that are really there.
3. No seam lies within the offset of a seam directly below it, even after a replan.
4. A placement handed to one robot is never handed to another.
5. A replan never moves a carton that's been placed, or that a robot is on its way to place.
6. No robot is sent anywhere while its cell is paused, and no new carton goes to a pallet that has ended.
