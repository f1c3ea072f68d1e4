# Notes

## Rules that must always hold
1. No two cartons on a pallet overlap, whether placed or planned, and none overhangs its edge.
2. Every carton above the first layer rests on at least the configured share of its footprint, on cartons that are really there.
3. No seam lies within the offset of a seam directly below it, even after a replan.
4. A placement handed to one robot is never handed to another.
5. A replan never moves a carton that's been placed, or that a robot is on its way to place.
6. No robot is sent anywhere while its cell is paused, only `resume` lifts a pause, and no new carton goes to a pallet that has ended.
7. An announced carton is in just one state: due, held, placed or rejected. Only a carton that's due is planned or handed out, with the size and weights that were announced.
8. A robot holds at most one placement, and only its own report marks that carton as placed.
9. A refused request changes nothing, and a request changes only its own cell.
10. A barcode that a cell remembers never becomes due there again.
11. From an alarm until an operator has cleared it and resumed, no robot is sent anywhere in that cell.
12. Raising or clearing an alarm moves no carton and changes no carton's state.
13. No weighed carton ever carries more than it bears, or any part of an unweighed one, even after a replan.
14. A pallet's cartons never weigh more than its limit, so an unweighed one never goes on a pallet that has a limit.
15. Rules 13 and 14 are judged by the weights and the limit that the operator sent. Placed, held and planned cartons all count, even with a `bad` alarm, and one that's rejected or withdrawn stops counting at once.
16. Withdrawing a carton moves no other carton that's placed or held, and changes no other's state.
17. No placed carton leaves the plan unless an operator withdraws it or opens the next pallet.
18. A `placed` for a carton that's due, or that another robot holds or has placed on the latest pallet, always leaves the cell stopped with an alarm.
19. A pallet never becomes full while its cell is paused.

## Other rules
- Where two cartons of a layer face each other, the whole gap between them is a seam. If either of them would fit in that gap, it's an empty spot, and only its two sides are seams. A seam may lie over or under an empty spot.
- Two seams clash if they're parallel, run beside each other for at least 1 mm, and are the offset apart or less. Seams that cross are allowed.
- A robot may take any carton that's due, as from an accumulating conveyor.
- A layer may mix heights. The next layer starts at the top of the tallest carton, and only cartons of that height count as support.
- The load as a whole needn't be stable, so towers are allowed. Cartons that are too small for the offset may be built into one, or may leave the pallet full after one layer.
- Nothing outlasts a restart. After one, no pallet is open, and robots wait until an operator has emptied the cell and opened one.
- Planning may delay any request, in any cell, with no time limit.
- A cell builds one pallet at a time. Only one layer is planned ahead, and the next starts once all of this one is reported as placed.
- Announcing, rejecting or withdrawing a carton replans the cartons that no robot has been handed, so those may move or go back to being due. Rejecting or withdrawing one that's already been rejected or withdrawn changes nothing.
- Two cartons are *alike* if they have the same size, and either both are unweighed, or they bear the same and the heavier weighs at most 5% more.
- When a held or planned carton is rejected, and an alike one that's due has no place yet, the layer keeps all of its spots, the freed one included, if the weight rules allow. Which carton gets which planned spot may change. To make the weights fit, the planner tries the lightest alike cartons, and moving one planned carton to the freed spot, but not every arrangement.
- Each carton above the deck passes on its weight plus its load to those that it rests on, in proportion to their areas of contact, and each share is rounded up to a whole gram. An unweighed carton bears anything.
- Of the cartons that are due, the strong ones go low and the weak ones are kept for the top. Cartons of one size that differ in weight, even by a gram, can leave a pallet emptier than either weight would alone.
- A carton is passed over for a newer, alike one only where a weight rule keeps it from that spot, counting the other planned cartons.
- Cartons of one size that aren't alike go by how well they suit the layer, and by age if they tie, as they do in the pallet's topmost layer. So a weak carton can wait for a later pallet while stronger ones keep coming. A lighter carton may go before a stronger one that would leave too little for the layers above.
- While there are enough strong cartons to fill three quarters of the space that's left, a layer is planned without those that could carry less than half as much of what's to come. They're only tried in its gaps, once the strong ones are placed.
- A gap in a layer may be left empty if the only cartons that fit it are too weak for what's due.
- Planned cartons are handed out oldest first, and stay upright.
- A pallet is full, for good, when its layer is complete and the planner finds no place that keeps the rules for any carton that's due. A carton that the empty pallet couldn't take, because it's too large, over the limit or unweighed, doesn't count, and stays due until it's withdrawn. If no cartons are due, the pallet stays open. In a paused cell, all this is judged at `resume`, by the cartons that are then due.
- The planner looks at the 100 oldest sizes that are due, and its search is bounded, so it can miss a place.
- A placement stays with its robot through a disconnection or the end of the pallet, with no time limit.
- A barcode can't be announced while it's due in that cell, or remembered there. A cell remembers the last 10,000 cartons to leave its conveyor by being handed out or rejected, and all that were handed out for its latest pallet. One that's withdrawn while it's due is forgotten at once. Two cells may know the same barcode.
- A cell that has run for weeks answers as quickly as a new one.
- At most 10,000 cartons are due in a cell or were handed out for its latest pallet. Others that it remembers don't count.
- An alarm outlasts its pallet, and the cell's memory of its carton. A report that's repeated after its alarm was cleared raises it again.
- Some wrong reports raise no alarm. A `reject` for a carton that went with an earlier pallet gets `unknown_carton`, and a `placed` for one that was placed on an earlier pallet, was withdrawn while it was due, or was never announced gets `not_yours`.
- A placed carton stays in the plan, and counts as support, even after a `bad` alarm, until it's withdrawn.
- A placed carton can be withdrawn from any layer, if the cell is paused or the pallet is full or has ended. It's refused while a placed or held carton is over any part of it, even one that doesn't touch it. Planned cartons don't count.
- The spot of a withdrawn carton stays empty while a higher layer has a carton that's placed or held.
- Any operator may act on any cell.
- The server takes 512 connections. A new one that takes the last place replaces one that hasn't signed in or is closing, if there is one: first any that was turned away without signing in, and then the oldest.
- A watcher's requests are carried out even while it's behind on its plans. A client's requests wait only once 64 KB of its replies are held up, and one that reads nothing for a minute is disconnected.
