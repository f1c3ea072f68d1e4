# Robot cell placement server

A TCP server that tells stacking robots which carton to take, where to put it and which way round. It plans a pallet one layer at a time, with each layer's seams offset from those below, and with no more weight on a carton than it bears. When a camera rejects a carton, another like it takes its spot, or else the rest of the layer is replanned with the cartons that are still due. A report that contradicts the plan stops the cell with an alarm. Operators announce cartons, open pallets, watch their plans, pause cells, clear alarms, take damaged cartons off and end pallets early.

## Running it

    stet build
    export ROBOT_TOKENS=east/r1:sample-token-for-r1,east/r2:sample-token-for-r2
    export OPERATOR_TOKENS=ann:sample-token-for-ann
    tmp/main --listen 127.0.0.1:7000 --support 75 --offset 30

`--support` is the percentage of a carton's footprint that has to be supported, and seams have to be more than `--offset` millimetres from those below. The values shown are the defaults.

A robot's entry is `CELL/ROBOT:TOKEN`, and the cells are those that have a robot. Give each robot a random token of its own, since the token is all that tells robots apart. Traffic isn't encrypted, so keep the server on the cell's own network. Nothing is saved, and a restart forgets all pallets, cartons and alarms.

**`pause` isn't an emergency stop.** Every request waits while the planner runs. That's usually under 0.1 s, but about 1 s with thousands of cartons in a layer or hundreds in one row, and over 3 s with a thousand in one row. Nor does a pause stop a robot that's already moving.

Here are a console and a robot, with what they send marked `>`:

    console> login sample-token-for-ann
    ok
    console> due east 600 800 200 a b c
    ok
    console> open east 1200 800 1500
    ok
    robot> login sample-token-for-r1
    ok
    robot> next
    place a 0 0 0 0
    robot> placed a
    ok
    robot> next
    place b 600 0 0 0
    robot> reject b
    ok
    console> plan east
    plan east running
    pallet 1200 800 1500 building
    layer 1
    placed a 600 800 200 0 0 0 0 r1
    planned c 600 800 200 600 0 0 0
    done

## The protocol

A request is one line of words, of up to 4,096 bytes. The first has to be `login TOKEN`, within five seconds. Replies come in order, and are `ok` or `err REASON` unless a table says otherwise. A refused request changes nothing.

Sizes are whole millimetres from 1 to 10,000, and weights are whole grams. A carton's barcode, like a cell's or a robot's name, is up to 64 letters, digits, `-`, `_` or `.`.

| A robot sends | To |
|-|-|
| `next` | Get `place CARTON X Y Z TURN`, or `wait REASON`, after which it asks again in a moment. The reasons are `paused`, `no_pallet`, `no_cartons` and `layer_busy` |
| `placed CARTON` | Report that the carton it holds is on the pallet. One that's due, rejected, withdrawn or another robot's raises an alarm |
| `reject CARTON` | Report that the camera rejected the carton it holds, or one that's still on the conveyor. One that's placed, or that another robot holds, raises an alarm |

X runs along the pallet's length from one corner of its deck, Y along its width, and Z upward. They locate the carton's corner that's nearest that origin, once it's turned. TURN is 0 if the carton's length runs along X, and 90 if it runs along Y.

A robot holds one placement at a time, and `next` repeats it until the robot reports. So after a lost reply, reconnect and send the same request again. If a repeated report on the carton that it held gets `not_yours` or `unknown_carton`, that carton has already been dealt with.

| An operator sends | To |
|-|-|
| `due CELL LENGTH WIDTH HEIGHT CARTON…` | Announce cartons of one size. Pallets are fuller if their cartons are announced well ahead |
| `due CELL LENGTH WIDTH HEIGHT weight=W bears=B CARTON…` | The same, for cartons that each weigh W, from 1 to 1,000,000, and can carry B, from 0 to 10,000,000. Without those words they're *unweighed* |
| `open CELL LENGTH WIDTH HEIGHT` | Start on an empty pallet, whose load may be HEIGHT high |
| `open CELL LENGTH WIDTH HEIGHT limit=G` | The same, and its cartons may weigh G in all, from 1 to 10,000,000 |
| `plan CELL` | Get the plan |
| `watch CELL` | Get `ok`, and then the plan now and after each change, between other replies. A slow reader skips to the latest |
| `pause CELL`, `resume CELL` | Stop and start handing out placements. A robot that's already moving may still finish and report. A pallet doesn't become full in a pause, and is judged at `resume` by the cartons that are then due |
| `clear CELL CARTON KIND` | Remove one alarm, after looking into it |
| `end CELL` | End the pallet early. Its planned cartons stay due |
| `withdraw CELL CARTON` | Take out a carton that's due. If the cell is paused, or the pallet is full or has ended, it may also be one that's placed (see below), or one that a broken robot holds. First make sure that a held one isn't on the pallet and never will be, since its spot is given to another |

After a lost reply, a console should look at the plan before it repeats a request. A late `end` could end the next pallet, and a late `due` could bring back a carton that was withdrawn while it was due. Other cartons that have gone get `duplicate`, since a cell remembers the last 10,000 that were handed out or rejected, and all that were handed out for its latest pallet.

A plan has these lines. Don't move a pallet that's `ending`, since a robot still holds a carton for it.

    plan CELL running|paused
    alarm CARTON KIND ROBOT                                      for each that stands, oldest first
    pallet LENGTH WIDTH HEIGHT building|full|ending|ended        once one has been opened
    layer NUMBER                                                 before each layer's cartons
    placed|held CARTON LENGTH WIDTH HEIGHT X Y Z TURN ROBOT
    planned CARTON LENGTH WIDTH HEIGHT X Y Z TURN
    due CARTON LENGTH WIDTH HEIGHT                               for each that has no place yet
    done

A weighed carton's line ends with `weight=W bears=B`, and then with `load=N` if it's placed, held or planned. The line of a pallet that has a limit ends with `weight=TOTAL limit=G`.

src/refusal.stet explains the reasons for refusing a request. Two more are `unknown_cell`, and `internal`, which means a bug that's in the log. The server closes the connection after `bad_request`, `bad_token`, `too_long`, `timed_out`, `shutting_down`, and `replaced`, which means that the same robot has signed in on another.

### Taking a carton off

To take a damaged carton off the latest pallet, send `withdraw`, and **lift it off only once the reply is `ok`**. Do that before you resume, and mind any robot that still holds a carton, since it may be moving. The reply is `err placed`, and nothing changes, in two cases:
- The cell is running and its pallet is still being built. Pause it first.
- A placed or held carton is over some part of this one, in any higher layer, even if they don't touch. Withdraw those first, from the top down, or end the pallet. Withdrawn cartons can't be announced again. Cartons that are only planned are never in the way.

The carton leaves the plan at once, and its weight stops counting. It's then like any carton that was withdrawn from a robot's hands: withdrawing it again gets `ok` and changes nothing, announcing it gets `err duplicate`, and a `placed` report raises a `stray` alarm. Any alarm or pause stays, and so does a pallet's being full or ended.

On a pallet that's being built, the cartons that no robot has been handed are replanned, and one may get the freed spot. The spot stays empty while a higher layer has a placed or held carton. If the cartons that are due when you resume fit neither in the layer nor on it, the pallet is full for good, so announce any replacement before you resume.

### Alike cartons

Two cartons are *alike* if they have the same size, and either both are unweighed, or they bear the same and the heavier weighs at most 5% more. The oldest go first: a carton is passed over for a newer, alike one only where a weight rule keeps it from that spot.

When a held or planned carton is rejected, and an alike one that's due has no place yet, the layer keeps all of its spots, the freed one included, if the weight rules allow. Which carton gets which planned spot may change. After any other rejection, and after an announcement or a withdrawal, the cartons that no robot has been handed are replanned, and the layout may change. So withdrawing a held or planned carton can leave a pallet emptier than rejecting it would.

### Weights

A carton's *load* is what it carries. Each carton above the deck passes on its weight plus its load to those that it rests on. They share it by their areas of contact, and each share is rounded up to a whole gram. A load may equal B, and a pallet's total may equal G. Placed, held and planned cartons all count.

An unweighed carton could weigh anything, and is taken to bear anything. It rests only on the deck or on other unweighed cartons, and never goes on a pallet that has a limit. A carton that the empty pallet couldn't take stays due, and doesn't make the pallet full.

Among the cartons that are due, the planner puts the strong ones low and keeps the weak ones for the top, whatever order they came in. **It doesn't find the best pallet, or wait for cartons that haven't been announced.** If only weak cartons are due, they go at the bottom, and the pallet is soon full. So announce the strong ones before the robots start on it.

While there are enough strong cartons to fill the pallet, its lower layers are laid out for those alone, and weak ones only get their gaps. Even so, **other cartons that are due can still change how full a pallet gets,** for better or worse, and even if none of them goes on it.

### Alarms

A report that contradicts the plan gets `ok`, and raises an alarm that names the robot that reported.

| KIND | The report | The carton |
|-|-|-|
| `stray` | `placed`, from any of the cell's robots, for a carton that the cell remembers as rejected or withdrawn, even for an earlier pallet | Stays out of the plan, so take it off the pallet before you resume |
| `stray` | `placed`, for a carton that's due, planned or not, or that was handed to another robot for the latest pallet | Stays due, planned, held or placed, just as it was |
| `bad` | `reject`, for a carton that another robot holds, or that any robot has placed on the latest pallet | Stays held or placed. It counts as good once you clear the alarm and resume, unless you withdraw it |

An alarm pauses its cell at once, and other requests work as in any pause. While it stands, another of the same kind for that carton adds nothing, and `resume` gets `err alarm`. Only `clear` removes it, and the cell then stays paused until `resume`.

**Before you clear a `stray` alarm, check that the pallet matches the plan,** since the server has recorded nothing of what that robot put down.
- Find the carton that the alarm names. If it's on the pallet and the plan doesn't show it as placed there, lift it off. Then put it back on the conveyor if it's due, give it back to its robot if it's held, or withdraw it.
- See that each placed carton is where the plan says, and that each held or planned spot is empty, unless its own robot has just filled it.
- See what each robot really holds, since the one that reported may have taken or misread another carton. After `resume`, a robot is sent again to the spot that the plan shows for it, so withdraw a held carton that it no longer has.

## What's proved

These hold for each cell as the server records it, whatever the planner proposes. The server can't see the real pallet, so it doesn't know whether a withdrawn carton has been lifted off. The program isn't proved free of panics, so a request that should be accepted could still get `err internal`.

**The stack**
- Each pallet has the size and the limit that its `open` asked for, and is judged by the `--support` and `--offset` that the server was started with.
- No two placed, held or planned cartons overlap, and none overhangs the pallet or stands above its height.
- Each carton above the first layer has the configured share of its footprint on cartons that robots have reported as placed.
- No seam is within the offset of a seam in the layer below. A gap between two cartons is all seam if neither would fit in it, and otherwise only its sides are. NOTES.md has the details.
- No weighed carton's load is more than it bears, and no unweighed carton rests on a weighed one. Nothing stands on a carton that bears 0.
- On a pallet that has a limit, every placed, held or planned carton is weighed, and together they weigh no more than the limit.

**Cartons**
- An announced carton is in just one state: due, held, placed or rejected. It stays due, even while it's planned, until a robot is handed it, or it's rejected or withdrawn.
- A cell remembers just the last 10,000 cartons to be handed out or rejected on its conveyor, and all that were handed out for its latest pallet. None of those is ever due. One that's withdrawn while it's due is forgotten at once.
- Only a carton that's due is planned or handed out, with the size and weights that were announced. One that was placed, rejected or withdrawn never goes to a robot again, even for a later pallet, unless its barcode is forgotten and then announced again.
- A placement that's been handed to one robot is never handed to another for that pallet. No replan moves a carton that's held or placed. A held carton leaves the stack if it's withdrawn or its own robot rejects it, and its spot may then go to another carton.
- A placed carton stays in the stack, just where it was put, until an operator withdraws it or opens the next pallet.
- Withdrawing a placed carton is refused in just two cases: the cell is running and its pallet is still being built, or a placed or held carton is over that one. Otherwise the carton leaves the stack and is remembered as withdrawn, and the stack still keeps all the rules above.
- A withdrawal moves no other carton that's placed or held, and changes no other's state. It clears no alarm and lifts no pause, and repeating it changes nothing. A pallet that's full or has ended stays so.

**Robots**
- A robot holds at most one placement, and only its own report marks that carton as placed.
- A `place` line has the barcode, position and turn that are recorded for the robot that asked. In a running cell, a robot isn't told to wait if it holds a placement or one is planned.
- A paused cell hands out nothing, its pallet never becomes full, and only `resume` lifts a pause. A pallet that's full or ended gets no new handouts. The next pallet can't be opened while a robot holds a carton for the last.

**Alarms**
- Each report in the table above raises its alarm, unless one of that kind already stands for that carton, and no other request raises any. After a `reject`, that carton is no longer due, held or placed, or else it has a `bad` alarm. After a `placed` for a carton that's due or was handed out for the latest pallet, it's recorded as placed by that robot, or else it has a `stray` alarm.
- A cell is paused while any alarm stands. Only `clear` removes one, and just the one that it names. So no robot is sent anywhere in that cell until an operator has cleared them all and resumed.
- Raising or clearing an alarm moves no carton and changes no carton's state.

**Requests**
- A refused request changes nothing, even if it's refused with `internal`. A request changes only its own cell.
- A connection that's recorded as a robot's makes requests only in that robot's name and cell, and only an operator's makes the others.
- A cell accepts each request that the protocol allows, never refuses `next` or `pause`, and refuses `resume` only while an alarm stands.

**Checked at run time.** The planner isn't proved. Each position that it proposes is checked against the rules on stacking and weight, and it's that check that's proved. If one failed it, the request would get `err internal`.

**Only tested**
- That a rejection, a withdrawal or an announcement leads to a new plan, that a freed spot is used again, and that a rejection keeps the layer's spots.
- That the planner finds places for cartons, takes the oldest of alike cartons and hands out the oldest first, puts the strong ones low and fills a pallet well.
- When a running cell's pallet is called full, including at `resume`, and that only `end` ends one early. The planner can miss a place, so a full pallet may still have room.
- Signing in: that a token gives the right identity, and that no reply or log line gives one away.
- That a request which a cell accepts is accepted over the network too, and which reason a refusal gives.
- Reading the words and numbers of a request, including its weights and limit, the text of a plan with its alarms and loads, pushing plans to watchers, and that the owner task's replies reach the right sockets in order.
- The limits on connections, lines and time.
- That a cell which remembers 10,000 cartons answers about as quickly as a new one.
- That a pallet of weighed cartons is planned about as quickly as one of unweighed ones.
- That a request which panics gets `err internal`, and the server carries on.

Generated runs compare a cell with a plain model, under any rules and on pallets of 200 to 1,400 mm, with and without weights and limits, and take placed cartons off from any layer. They also check that a rejection keeps the spots that it can, and that no alike carton is passed over without cause. Simulated robots reject cartons over a failing network, while a separate audit checks at every step what they're told and what a console is shown.
