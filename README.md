# Robot cell placement server

This TCP server tells stacking robots which carton to take, where to put it on a pallet and which way round. It's for palletising *cells*, in each of which several robots build one mixed pallet at a time from the cartons on a conveyor.

An operator announces the cartons that are *due* and opens a pallet. The server plans one layer at a time, with each layer's seams offset from those below, and with no more weight on a carton than it bears. A robot asks for its next placement, *holds* it while it moves, and then reports the carton as *placed*, or as rejected by its camera. A rejected carton's spot goes to another like it, or else the rest of the layer is replanned. A report that contradicts the plan stops the cell with an alarm. Operators can also watch a plan, pause a cell, take a damaged carton off and end a pallet early.

Read [Limits](#limits) before you rely on it, and [What's proved](#whats-proved) for how far it's been checked.

## Running it

Build the server and start it:

    stet build
    export ROBOT_TOKENS=east/r1:sample-token-for-r1,east/r2:sample-token-for-r2
    export OPERATOR_TOKENS=ann:sample-token-for-ann
    tmp/main --listen 127.0.0.1:7000 --support 75 --offset 30

`--support` is the percentage of a carton's footprint that has to be supported, and seams have to be more than `--offset` millimetres from those below. The values shown are the defaults. If a setting is wrong, the server exits with code 2.

A robot's entry is `CELL/ROBOT:TOKEN`, and an operator's is `NAME:TOKEN`. The cells are those that have a robot, and any operator may act on any of them. Give each robot a random token of its own, of at least 16 bytes, since the token is all that tells robots apart.

A client opens a plain TCP connection, and sends lines of text. To try that, paste this into bash in a second terminal. It connects once as a console and once as a robot, and has the robot place one carton and reject another:

    exec 3<>/dev/tcp/127.0.0.1/7000 4<>/dev/tcp/127.0.0.1/7000
    console() { echo "$*" >&3; read -r reply <&3; echo "$reply"; }
    robot() { echo "$*" >&4; read -r reply <&4; echo "$reply"; }

    console login sample-token-for-ann
    robot login sample-token-for-r1
    console due east 600 800 200 a b c
    console open east 1200 800 1500
    robot next
    robot placed a
    robot next
    robot reject b
    console plan east; sed '/^done$/q' <&3

It prints a reply to each request. The last is the plan, in which `c` has taken the spot of `b`:

    ok
    ok
    ok
    ok
    place a 0 0 0 0
    ok
    place b 600 0 0 0
    ok
    plan east running
    pallet 1200 800 1500 building
    layer 1
    placed a 600 800 200 0 0 0 0 r1
    planned c 600 800 200 600 0 0 0
    done

## The protocol

A request is one line of words, and the first has to be `login TOKEN`. Replies come in order, and are `ok` or `err REASON` unless a table says otherwise. Sizes are whole millimetres, and weights are whole grams. A carton is named by its barcode.

### Robots

| A robot sends | To |
|-|-|
| `next` | Get `place CARTON X Y Z TURN`, or `wait REASON`, after which it asks again in a moment |
| `placed CARTON` | Report that the carton it holds is on the pallet. One that's due, rejected, withdrawn or another robot's raises an alarm |
| `reject CARTON` | Report that the camera rejected the carton it holds, or one that's still on the conveyor. One that's placed, or that another robot holds, raises an alarm |

| `wait` gives | When |
|-|-|
| `paused` | An operator or an alarm has paused the cell |
| `no_pallet` | No pallet is being built |
| `no_cartons` | No carton is due that the pallet could take |
| `layer_busy` | The rest of the layer is in other robots' hands. The next starts once all of this one is reported as placed |

X runs along the pallet's length from one corner of its deck, Y along its width, and Z upward. They locate the carton's corner that's nearest that origin, once it's turned. TURN is 0 if the carton's length runs along X, and 90 if it runs along Y. Cartons always stay upright.

A robot holds one placement at a time, and `next` repeats it until the robot reports. It stays with that robot through a disconnection or the end of the pallet, with no time limit. So after a lost reply, reconnect and send the same request again. If a repeated report on the carton that it held gets `not_yours` or `unknown_carton`, that carton has already been dealt with.

### Operators

| An operator sends | To |
|-|-|
| `due CELL LENGTH WIDTH HEIGHT CARTON…` | Announce cartons of one size. Pallets are fuller if their cartons are announced well ahead |
| `due CELL LENGTH WIDTH HEIGHT weight=W bears=B CARTON…` | The same, for cartons that each weigh W and can carry B. Without those words they're *unweighed* |
| `open CELL LENGTH WIDTH HEIGHT` | Start on an empty pallet, whose load may be HEIGHT high |
| `open CELL LENGTH WIDTH HEIGHT limit=G` | The same, and its cartons may weigh G in all |
| `plan CELL` | Get the plan |
| `watch CELL` | Get `ok`, and then the plan now and after each change, between other replies. A slow reader skips to the latest |
| `pause CELL`, `resume CELL` | Stop and start handing out placements. A robot that's already moving may still finish and report. Any alarms have to be cleared before `resume` |
| `clear CELL CARTON KIND` | Remove one alarm, after looking into it |
| `end CELL` | End the pallet early. Its planned cartons stay due |
| `withdraw CELL CARTON` | Take out a carton that's due. If the cell is paused, or the pallet is full or has ended, it may also be one that's placed (see below), or one that a broken robot holds. First make sure that a held one isn't on the pallet and never will be, since its spot is given to another |

After a lost reply, a console should look at the plan before it repeats a request. A late `end` could end the next pallet, and a late `due` could bring back a carton that was withdrawn while it was due. Other cartons that have gone get `duplicate`, for as long as the cell remembers them.

### Plans

A plan has these lines. Don't move a pallet that's `ending`, since a robot still holds a carton for it.

    plan CELL running|paused
    alarm CARTON KIND ROBOT                                      for each that stands, oldest first
    pallet LENGTH WIDTH HEIGHT building|full|ending|ended        once one has been opened
    layer NUMBER                                                 before each layer's cartons
    placed|held CARTON LENGTH WIDTH HEIGHT X Y Z TURN ROBOT
    planned CARTON LENGTH WIDTH HEIGHT X Y Z TURN
    due CARTON LENGTH WIDTH HEIGHT                               for each that has no place yet
    done

A weighed carton's line ends with `weight=W bears=B`, and then with `load=N` if it's placed, held or planned. The line of a pallet that has a limit ends with `weight=TOTAL limit=G`.

A pallet is `full`, for good, when its layer is complete and the planner finds no place for any carton that's due. A carton that the empty pallet couldn't take stays due, and doesn't count. If no others are due, the pallet stays open. A pallet doesn't become full in a pause, and is judged at `resume` by the cartons that are then due.

### Refusals

A refused request changes nothing. After these reasons, the connection stays open.

| Reason | Request | What it means |
|-|-|-|
| `not_yours` | `placed` | The carton isn't due, wasn't handed out for the latest pallet, and isn't remembered as rejected or withdrawn. It may never have been announced, have been withdrawn while it was due, or have gone on an earlier pallet |
| `not_yours` | `reject` | The carton was handed to another robot, and has already been rejected or withdrawn |
| `unknown_carton` | `reject`, `withdraw` | The carton isn't due, and wasn't handed out for the latest pallet. That includes one that was already rejected or withdrawn on the conveyor |
| `duplicate` | `due` | A barcode is in the line twice, is already due in that cell, or is remembered there |
| `too_many` | `due` | The cell would have more than 10,000 cartons |
| `in_use` | `open` | The last pallet is still being built, or a robot holds a carton for it |
| `no_pallet` | `end` | No pallet has been opened in the cell |
| `held` | `withdraw` | A robot holds the carton, and the cell is running with its pallet still being built |
| `placed` | `withdraw` | The carton is on the pallet, and can't be taken off yet (see below) |
| `alarm` | `resume` | An alarm stands in the cell |
| `no_alarm` | `clear` | No alarm of that kind stands for that carton |
| `unknown_cell` | An operator's | The server has no cell of that name |
| `internal` | Any | The server met a bug, which is in its log |

After these, the server closes the connection.

| Reason | What it means |
|-|-|
| `bad_request` | The line isn't a request that this client may make, or a word of it is outside the limits |
| `bad_token` | The token in `login` isn't a robot's or an operator's |
| `too_long` | The line has more than 4,096 bytes |
| `timed_out` | The client didn't sign in within five seconds |
| `replaced` | The same robot has signed in on another connection |
| `shutting_down` | The server is stopping |

### Taking a carton off

To take a damaged carton off the latest pallet, send `withdraw`, and **lift it off only once the reply is `ok`**. Do that before you resume, and mind any robot that still holds a carton, since it may be moving. The reply is `err placed`, and nothing changes, in two cases:
- The cell is running and its pallet is still being built. Pause it first.
- A placed or held carton is over some part of this one, in any higher layer, even if they don't touch. Withdraw those first, from the top down, or leave this one where it is and end the pallet. Withdrawn cartons can't be announced again. Cartons that are only planned are never in the way.

The carton leaves the plan at once, and its weight stops counting. It's then like any carton that was withdrawn from a robot's hands: withdrawing it again gets `ok` and changes nothing, announcing it gets `err duplicate`, and a `placed` report raises a `stray` alarm. Any alarm or pause stays, and so does a pallet's being full or ended.

On a pallet that's being built, the cartons that no robot has been handed are replanned, and one may get the freed spot. The spot stays empty while a higher layer has a placed or held carton. If the cartons that are due when you resume fit neither in the layer nor on it, the pallet is full for good, so announce any replacement before you resume.

### Alike cartons and replanning

Two cartons are *alike* if they have the same size, and either both are unweighed, or they bear the same and the heavier weighs at most 5% more. The oldest go first: a carton is passed over for a newer, alike one only where a weight rule keeps it from that spot, counting the other planned cartons. Planned cartons are handed out oldest first too.

When a held or planned carton is rejected, and an alike one that's due has no place yet, the layer keeps all of its spots, the freed one included, if the weight rules allow. Which carton gets which planned spot may change. After any other rejection, and after an announcement or a withdrawal, the cartons that no robot has been handed are replanned, and the layout may change. Rejecting or withdrawing a carton that's already been rejected or withdrawn changes nothing.

### Weights

A carton's *load* is what it carries. Each carton above the deck passes on its weight plus its load to those that it rests on. They share it by their areas of contact, and each share is rounded up to a whole gram. A load may equal B, and a pallet's total may equal G. Placed, held and planned cartons all count.

An unweighed carton could weigh anything, and is taken to bear anything. It rests only on the deck or on other unweighed cartons, and never goes on a pallet that has a limit.

Among the cartons that are due, the planner puts the strong ones low and keeps the weak ones for the top, whatever order they came in. While there are enough strong cartons to fill the pallet, its lower layers are laid out for those alone, and weak ones only get their gaps.

### Alarms

A report that contradicts the plan gets `ok`, and raises an alarm that names the robot that reported.

| KIND | The report | The carton |
|-|-|-|
| `stray` | `placed`, from any of the cell's robots, for a carton that the cell remembers as rejected or withdrawn, even for an earlier pallet | Stays out of the plan, so take it off the pallet before you resume |
| `stray` | `placed`, for a carton that's due, planned or not, or that was handed to another robot for the latest pallet | Stays due, planned, held or placed, just as it was |
| `bad` | `reject`, for a carton that another robot holds, or that any robot has placed on the latest pallet | Stays held or placed. It counts as good once you clear the alarm and resume, unless you withdraw it |

An alarm pauses its cell at once, and other requests work as in any pause. While it stands, another of the same kind for that carton adds nothing, and `resume` gets `err alarm`. Only `clear` removes it, and the cell then stays paused until `resume`.

**Before you clear a `stray` alarm, check that the pallet matches the plan,** since the server has recorded nothing of what that robot put down.
- Find the carton that the alarm names. If it's on the pallet and the plan doesn't show it as placed there, lift it off. Then put it back on the conveyor if it's due, give it back to its robot if it's held, or withdraw it.
- See that each placed carton is where the plan says, and that each held or planned spot is empty, unless its own robot has just filled it.
- See what each robot really holds, since the one that reported may have taken or misread another carton. After `resume`, a robot is sent again to the spot that the plan shows for it, so withdraw a held carton that it no longer has.

## Limits

### Safety

- **`pause` isn't an emergency stop.** It doesn't stop a robot that's already moving, and every request, in any cell, waits while the planner runs. That's usually under 0.1 s, but about 1 s with thousands of cartons in a layer or hundreds in one row, and over 3 s with a thousand in one row. There's no time limit.
- The server doesn't check that the load as a whole is stable, so it may build a tower.
- A `reject` for a carton that isn't announced yet is refused, and isn't remembered. If that carton is then announced, it's handed out as good. A `reject` for one that went with an earlier pallet is refused too, and raises no alarm.
- Nothing is saved, so a restart forgets all pallets, cartons and alarms. Robots then wait until an operator has emptied the cell and opened a pallet.
- Traffic isn't encrypted, so keep the server on the cell's own network.

### Sizes and counts

- A line may have 4,096 bytes before its newline.
- A barcode, like a cell's or a robot's name, may have 64 letters, digits, `-`, `_` or `.`.
- A size is from 1 to 10,000 mm. `weight` is from 1 to 1,000,000 g, `bears` from 0 to 10,000,000 g, and `limit` from 1 to 10,000,000 g.
- `--support` is from 1 to 100, and `--offset` from 0 to 10,000.
- A cell may have 10,000 cartons, counting those that are due and those that were handed out for its latest pallet.
- A cell remembers the last 10,000 cartons that were handed out or rejected, and all that were handed out for its latest pallet. One that's withdrawn while it's due is forgotten at once. Each cell has its own memory, so two may know the same barcode.

### Connections

- The server takes 512 connections. Those that haven't signed in make way for new ones, but those that have don't, so 512 signed-in consoles keep a robot out.
- A client has five seconds to sign in, and a robot may have one connection.
- A token with a space in it is accepted at startup, but can never sign in.
- A client's requests wait once 64 KB of its replies are held up, and one that leaves its replies unread for a minute is disconnected.

### How full a pallet gets

The figures here are for the default settings, and a pallet of 1200 x 800 x 1600 unless they say otherwise.

- **The planner doesn't find the best pallet.** It looks at the 100 oldest sizes that are due, and its search is bounded, so a full pallet may still have room.
- It doesn't wait for cartons that haven't been announced. If only weak cartons are due, they go at the bottom, and the pallet is soon full. So announce the strong ones before the robots start on it.
- Other cartons that are due can change how full a pallet gets, for better or worse, even if none of them goes on it.
- Older, alike cartons go first even if that costs fill. Of 150 cartons of 400 x 300 x 200, with `bears=25000` and weights falling from 10000 by 60 each, 34 go on the pallet. In rising order, 53 do.
- Cartons of one size that differ in weight, even by a gram, can leave a pallet emptier. Of 100 cartons of 300 x 200 x 200, with `bears=10000` and weights of 1999, 1999, 2000 and 2000 in turn, 73 go on the pallet. With either weight alone, at least 74 do.
- Cartons that are too small for the offset may be built into a tower, or may not be stacked at all. 6,000 cartons of 60 x 40 x 150 make a pallet of 1200 x 800 x 1500 full after one layer.
- Withdrawing a held or planned carton replans the layer, which can leave the pallet emptier than a rejection would. Of 60 cartons of 600 x 400 x 200, 25 go on the pallet if the seventh is rejected while it's held, and 19 if it's withdrawn.

## What's proved

These hold for each cell as the server records it, whatever the planner proposes. The server can't see the real pallet, so it doesn't know whether a withdrawn carton has been lifted off. The program isn't proved free of panics, so a request that should be accepted could still get `err internal`.

**The stack**
- Each pallet has the size and the limit that its `open` asked for, and is judged by the `--support` and `--offset` that the server was started with.
- No two placed, held or planned cartons overlap, and none overhangs the pallet or stands above its height.
- Each carton above the first layer has the configured share of its footprint on cartons that robots have reported as placed.
- No seam is within the offset of a seam in the layer below. A gap between two cartons is all seam if neither would fit in it, and otherwise only its sides are. NOTES.md has the details.
- No weighed carton's load is more than it bears, and no unweighed carton rests on a weighed one. Nothing stands on a carton that bears 0.
- On a pallet that has a limit, every placed, held or planned carton is weighed, and together they weigh no more than the limit.

**Cartons**
- An announced carton is in just one state: due, held, placed or thrown out, which means rejected or withdrawn. It stays due, even while it's planned, until a robot is handed it, or it's rejected or withdrawn.
- A cell remembers just the last 10,000 cartons to be handed out or rejected on its conveyor, and all that were handed out for its latest pallet. None of those is ever due. One that's withdrawn while it's due is forgotten at once.
- Only a carton that's due is planned or handed out, with the size and weights that were announced. One that was placed, rejected or withdrawn never goes to a robot again, even for a later pallet, unless its barcode is forgotten and then announced again.
- A placement that's been handed to one robot is never handed to another for that pallet. No replan moves a carton that's held or placed. A held carton leaves the stack if it's withdrawn or its own robot rejects it, and its spot may then go to another carton.
- A placed carton stays in the stack, just where it was put, until an operator withdraws it or opens the next pallet.
- Withdrawing a placed carton is refused in just two cases: the cell is running and its pallet is still being built, or a placed or held carton is over that one. Otherwise the carton leaves the stack and is remembered as withdrawn, and the stack still keeps all the rules above.
- A withdrawal moves no other carton that's placed or held, and changes no other's state. It clears no alarm and lifts no pause, and repeating it changes nothing. A pallet that's full or has ended stays so.

**Robots**
- A robot holds at most one placement, and only its own report marks that carton as placed.
- A `place` line has the barcode, position and turn that are recorded for the robot that asked. In a running cell, a robot isn't told to wait if it holds a placement or one is planned.
- A paused cell hands out nothing, its pallet never becomes full, and only `resume` lifts a pause. A pallet that's full or ended gets no new handouts. The next pallet can't be opened while a robot holds a carton for the last.

**Alarms**
- Each report in the table of alarms raises its alarm, unless one of that kind already stands for that carton, and no other request raises any. After a `reject`, that carton is no longer due, held or placed, or else it has a `bad` alarm. After a `placed` for a carton that's due or was handed out for the latest pallet, it's recorded as placed by that robot, or else it has a `stray` alarm.
- A cell is paused while any alarm stands. Only `clear` removes one, and just the one that it names. So no robot is sent anywhere in that cell until an operator has cleared them all and resumed.
- Raising or clearing an alarm moves no carton and changes no carton's state.

**Requests**
- A refused request changes nothing, even if it's refused with `internal`. A request changes only its own cell.
- A connection that's recorded as a robot's makes requests only in that robot's name and cell, and only an operator's makes the others.
- A cell accepts each request that the protocol allows, never refuses `next` or `pause`, and refuses `resume` only while an alarm stands.

**Checked at run time.** The planner isn't proved. Each position that it proposes is checked against the rules on stacking and weight, and it's that check that's proved. If one failed it, the request would get `err internal`.

## What's only tested

These have tests, but no proofs.
- A rejection, a withdrawal or an announcement leads to a new plan, a freed spot is used again, and a rejection keeps the layer's spots if an alike carton can take its place.
- The planner finds places for cartons, takes the oldest of alike cartons, hands out the oldest first, puts the strong ones low and fills a pallet well, within the limits above.
- A running cell's pallet is called full at the right time, including at `resume`, and only `end` ends one early.
- A token gives the right identity, and no reply or log line gives one away.
- A request that a cell accepts is accepted over the network too, and a refusal gives the right reason.
- The words and numbers of a request are read correctly, including its weights and limit, and the text of a plan is right, with its alarms and loads.
- Plans are pushed to watchers, and replies reach the right connections in order.
- The server keeps its limits on connections, lines and time.
- A cell that remembers 10,000 cartons answers about as quickly as a new one, and a pallet of weighed cartons is planned about as quickly as one of unweighed ones.
- A request that panics gets `err internal`, and the server carries on.

Generated runs compare a cell with a plain model, under any rules and on pallets of 200 to 1,400 mm, with and without weights and limits, and take placed cartons off from any layer. They also check that a rejection keeps the spots that it can, and that no alike carton is passed over without cause. Simulated robots reject cartons over a failing network, while a separate audit checks at every step what they're told and what a console is shown.

To run the proofs and the tests, use `stet prove --thorough` and then `stet test --thorough --scripts`.
