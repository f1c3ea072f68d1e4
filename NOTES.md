# Notes

## Rules that must always hold
1. No two cartons on a pallet overlap, whether placed, held or planned, and none overhangs its edge.
2. Every carton above the first layer rests on at least the configured share of its footprint, on cartons that are really there.
3. No seam lies within the offset of a seam directly below it, even after a replan.
4. No weighed carton ever carries more than it bears, or any part of an unweighed one. A pallet's cartons never weigh more than its limit, so an unweighed one never goes on a pallet that has a limit. Both are judged by what the operator sent. Placed, held and planned cartons all count, even with a `bad` alarm, and one that's thrown out stops counting at once.
5. An announced carton is in just one state: due, held, placed or thrown out, which means rejected or withdrawn. Only a carton that's due is planned or handed out, with the size and weights that were announced, and a barcode that a cell remembers never becomes due there again.
6. A placement handed to one robot is never handed to another. A robot holds at most one, and only its own report marks that carton as placed.
7. Nothing moves a carton that's placed or held, and a placed one leaves the plan only if an operator withdraws it or opens the next pallet. A withdrawal changes no other carton's state, and raising or clearing an alarm moves no carton and changes no carton's state.
8. While a cell is paused, no robot is sent anywhere and its pallet never becomes full. An alarm pauses its cell, and only `resume` lifts a pause, once an operator has cleared every alarm.
9. A `placed` for a carton that's due, or that another robot holds or has placed on the latest pallet, always leaves the cell stopped with an alarm.
10. No new carton goes to a pallet that's full or has ended.
11. A refused request changes nothing, and a request changes only its own cell.

## Other rules
- Where two cartons of a layer face each other, the whole gap between them is a seam. If either of them would fit in that gap, it's an empty spot, and only its two sides are seams. A seam may lie over or under an empty spot.
- Two seams clash if they're parallel, run beside each other for at least 1 mm, and are the offset apart or less. Seams that cross are allowed.
- A layer may mix heights. The next layer starts at the top of the tallest carton, and only cartons of that height count as support. A placed carton counts until it's withdrawn, even after a `bad` alarm.
- A robot may be sent for any carton that's due, as from an accumulating conveyor.
- To keep a layer's spots after a rejection, the planner tries the lightest alike cartons, and moving one planned carton to the freed spot, but not every arrangement.
- Cartons of one size that aren't alike go by how well they suit the layer, and by age if they tie, as they do in the pallet's topmost layer. So a weak carton can wait for a later pallet while stronger ones keep coming. A lighter carton may go before a stronger one that would leave too little for the layers above.
- While there are enough strong cartons to fill three quarters of the space that's left, a layer is planned without those that could carry less than half as much of what's to come. They're only tried in its gaps, once the strong ones are placed. A gap may be left empty if the only cartons that fit it are too weak for what's due.
- An alarm outlasts its pallet, and the cell's memory of its carton. A report that's repeated after its alarm was cleared raises it again.
- A new connection that takes the last place replaces one that hasn't signed in or is closing, if there is one: first any that was turned away without signing in, and then the oldest.
- A watcher's requests are carried out even while it's behind on its plans.
