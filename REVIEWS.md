# Reviews

## 2027-01-07, at 1f62b75: no bug found

### What was tried
All of it was on the built server, over TCP.
- 477 random sessions, with 190,000 requests from three robots and a console, under several settings, with and without weights and limits. A separate checker judged every plan for overlap, overhang, support, seams, loads and moved cartons. It agreed with all 10,590 replies to withdrawals of placed cartons. No request got `err internal`.
- 6,000 more pallets, with a search for a place that was missed whenever one was called full. It found 91, all for weighed cartons.
- Withdrawing from lower layers, from full and ending pallets, and after alarms; replacing a carton with one of its size; and a withdrawal racing with `resume` and `next`.
- Strangers, 700 silent connections, odd and overlong lines, 3,000 requests sent at once, a watcher that's behind, and a report to a server that has just started.
- The largest sizes and weights, 10,000 cartons, a thousand announced one by one, and small or thin cartons.

### Gaps for the owner to decide
README.md or NOTES.md allows each of these, so none counts as a bug. They use the default settings, and the worst is first.

1. **A withdrawal can still cost a half-built pallet.** Place two 600 x 800 x 200 cartons, `a` and `b`, on a 1200 x 800 x 1500 pallet. Announce `c`, of 1200 x 800 x 200, which is planned on top. After `pause east` and `withdraw east a`, the pallet is `full` with one carton on it. Announcing a replacement for `a` is then too late, even in the same pause. Should a paused pallet wait for `resume` before it's called full?
2. **A `placed` for a carton that's due raises no alarm.** With `a` planned and not handed out, r1's `placed a` gets `err not_yours`, and the cell keeps running. The next `next` gets `place a 0 0 0 0`, though a robot has said that `a` is on the pallet. README.md tells a robot that's repeating a report to take `not_yours` as "dealt with", and a restarted server gives that same reply for a carton that it knows nothing of.
3. **A hole in a lower layer can cost much more than one carton.** 400 x 300 x 200 cartons, `c0` to `c79`, fill a 1200 x 800 x 1600 pallet with 53. Withdraw `c6` once nine are placed, and it's full at 42. The spot stays empty although nothing is over it and cartons of its size are due. An operator can avoid that by first withdrawing the one carton in layer 2.
4. **A pallet can be called full while a carton fits.**
   - 6,000 cartons of 60 x 40 x 150 make a 1200 x 800 x 1500 pallet full after one layer of 400. Any of them could stand on another. NOTES.md says that cartons too small for the offset are built into a tower, and those of 50 x 50 x 150 are. With `--offset 10`, the same pallet takes 2,969.
   - Place 700 x 800 x 200 and hand out 500 x 800 x 100 beside it. Announce 100 sizes from 1000 x 800 x 200 to 1099 x 800 x 200, and then one of 400 x 300 x 200. Once the second carton is placed, the pallet is full. With 99 such sizes, the small carton goes on top.
5. **One cell's planning delays another's `pause`.** While `east` opened a 1200 x 800 x 1500 pallet for 1,000 cartons of 1 x 700 x 100, `pause west` took 3.5 s.
6. **Consoles can keep a robot out.** With 512 consoles signed in, a robot's `login` got no reply in 8 s.

## 2027-01-07, at f4b20ab: two small bugs, both in planning by weight

Neither breaks a rule on stacking or loads. Each is an answer that NOTES.md rules out.

### What was tried
All of it was on the built server, over TCP, and aimed at what the review above left out. No request got `err internal`.
- About 9,000 pallets, most of them in pairs that differ in one thing: the order of announcing, a few grams, some weak cartons among strong ones, one rejection, or how far ahead cartons are announced. The order of announcing changed one count in 300, by one carton.
- 150 runs of eight pallets in a row, with cartons from a checkweigher, to see which are left waiting.
- Sizes from 100 x 100 to 800 x 800 on two common pallets, all of which were stacked to the full height.
- Thousands of layers, 10 m pallets, and the ends of `--support` and `--offset`. The slowest request took 5 s, for 5 mm cartons on a 10 m pallet.
- Bad flags and token lists, a slow watcher of two cells with 9,000 cartons, a client that reads slowly for 100 s, and clients that close or half-close straight after sending.

### Bugs
They use the default settings, and the worst is first.

1. **Newer cartons go before older ones of the same size and strength, if they're a gram heavier.**
   - Input: these requests, after which r1 places all that it's handed.

         due east 600 400 200 weight=5000 bears=10000 a1 a2 a3 a4 a5 a6 a7 a8 a9
         due east 600 400 200 weight=5001 bears=10000 b1 b2 b3 b4
         open east 1200 800 1600

   - Right answer: `a1` goes first, and the cartons that are left over are the newest. NOTES.md says "Among cartons of one size that are equally strong, … the oldest go first", and its one exception is for a lighter carton. If all 13 weigh 5000, the oldest nine are placed.
   - What it did: `b1` to `b4` made layer 1, and the pallet was full with `a6` to `a9` still due. It held nine, so nothing was gained.
   - With weights that vary by 2% and a conveyor that's kept topped up, older cartons were left behind in 72 of the 150 runs. In several, one carton was passed over for all eight pallets.
2. **A few grams' difference between cartons can make a pallet emptier.**
   - Input: announce 100 cartons of 400 x 300 x 200 one by one, with `bears=12000` and weights of 2000, 1999, 1998 and 1997 in turn. Then send `open east 1200 1000 1500`, and have r1 place all that it's handed.
   - Right answer: at least 61 are placed. That's how many go on if all weigh 2000, 1999 or 1998, and 63 do if all weigh 1997. NOTES.md says "Cartons of one size that differ in weight don't make a pallet emptier for that alone."
   - What it did: the pallet was full at 58.
   - It's rare and small. In 8 of 1,300 trials, making some cartons lighter cost places, and never more than four.

### Gaps for the owner to decide
README.md or NOTES.md allows each of these, or says nothing of it. The worst is first.

1. **A camera's rejection can be lost with no alarm.** If r1 sends `reject a` just before `a` is announced, it gets `err unknown_carton`, and `a` is then handed out as good. A `reject` for a carton on the previous pallet gets the same reply, and no console hears of it, though the cell still remembers that barcode.
2. **A `placed` for another robot's carton raises no alarm.** While r1 holds `a`, r2's `placed a` gets `err not_yours`. The cell keeps running, and r1's `next` still sends it to that spot.
3. **One rejection can cost a quarter of a pallet.** 60 unweighed cartons of 600 x 400 x 200, `c0` to `c59`, fill a 1200 x 800 x 1600 pallet with 25. If r1 rejects `c6`, which it holds for 400 200 200, then `c7` is sent to 400 0 200 in place of the freed spot, and the pallet is full at 19.
4. **A few weak cartons can nearly halve a pallet that none of them goes on.** 60 cartons of 600 x 400 x 200, with `weight=5000 bears=300000`, fill that pallet with 25. First announce ten of 400 x 400 x 250, with `weight=2000 bears=0`, and it's full at 14, with a single carton in each of its top five layers. All ten are still due.
5. **A token with a space in it is accepted at startup, but can never sign in.** Its `login` gets `err bad_request`.
