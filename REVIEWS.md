# Reviews

## 2027-01-07, at 1f62b75: no bug found

### What was tried
All of it was on the built server, over TCP.
- 477 random sessions, with 190,000 requests from three robots and a console, under several settings, with and without weights and limits. A separate checker judged every plan for overlap, overhang, support, seams, loads and moved cartons. It agreed with all 10,590 replies to withdrawals of placed cartons. No request got `err internal`.
- 6,000 more pallets, with a search for a place that was missed whenever one was called full. It found 91, all for weighed cartons.
- Withdrawing from lower layers, from full and ending pallets, and after alarms; replacing a carton with one of its size; and a withdrawal racing with `resume` and `next`.
- Strangers, 700 silent connections, odd and overlong lines, 3,000 requests sent at once, a watcher that's behind, and a report to a server that has just started.
- The largest sizes and weights, 10,000 cartons, a thousand announced one by one, and small or thin cartons.

### Gaps for the owner to decide
README.md or NOTES.md allows each of these, so none counts as a bug. They use the default settings, and the worst is first.

1. **A withdrawal can still cost a half-built pallet.** Place two 600 x 800 x 200 cartons, `a` and `b`, on a 1200 x 800 x 1500 pallet. Announce `c`, of 1200 x 800 x 200, which is planned on top. After `pause east` and `withdraw east a`, the pallet is `full` with one carton on it. Announcing a replacement for `a` is then too late, even in the same pause. Should a paused pallet wait for `resume` before it's called full?
2. **A `placed` for a carton that's due raises no alarm.** With `a` planned and not handed out, r1's `placed a` gets `err not_yours`, and the cell keeps running. The next `next` gets `place a 0 0 0 0`, though a robot has said that `a` is on the pallet. README.md tells a robot that's repeating a report to take `not_yours` as "dealt with", and a restarted server gives that same reply for a carton that it knows nothing of.
3. **A hole in a lower layer can cost much more than one carton.** 400 x 300 x 200 cartons, `c0` to `c79`, fill a 1200 x 800 x 1600 pallet with 53. Withdraw `c6` once nine are placed, and it's full at 42. The spot stays empty although nothing is over it and cartons of its size are due. An operator can avoid that by first withdrawing the one carton in layer 2.
4. **A pallet can be called full while a carton fits.**
   - 6,000 cartons of 60 x 40 x 150 make a 1200 x 800 x 1500 pallet full after one layer of 400. Any of them could stand on another. NOTES.md says that cartons too small for the offset are built into a tower, and those of 50 x 50 x 150 are. With `--offset 10`, the same pallet takes 2,969.
   - Place 700 x 800 x 200 and hand out 500 x 800 x 100 beside it. Announce 100 sizes from 1000 x 800 x 200 to 1099 x 800 x 200, and then one of 400 x 300 x 200. Once the second carton is placed, the pallet is full. With 99 such sizes, the small carton goes on top.
5. **One cell's planning delays another's `pause`.** While `east` opened a 1200 x 800 x 1500 pallet for 1,000 cartons of 1 x 700 x 100, `pause west` took 3.5 s.
6. **Consoles can keep a robot out.** With 512 consoles signed in, a robot's `login` got no reply in 8 s.
