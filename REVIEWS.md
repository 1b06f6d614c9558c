# Reviews

## 2027-01-08, after stopping was added
**No bug found.**

### What was tried
All of it was done from another project, which imported the package.
- README.md's three examples and the demo. They print what it says.
- 10,000 random lessons of tunes, taps, moved ends, stops and handings over, with pads at the ends of their ranges. That's 11.7 million frames and 33,000 stops, of which 12,800 found a motor moving. A separate model checked comfort, heat, flashes, stillness, taps' beats and the length of each stop. No stop ended later than its tune would have, or braked for more than 0.7 response times, rounded up.
- A million notes as one chord, in reverse order, and all cut short by heat; 1,000 parts; 1,000 pads; no pads; and the latest and longest notes. Nothing panicked, and the slowest took 6 s to arrange. A stop took 6 µs among 200 notes and among 200,000.

### For the owner to decide
These are gaps that README.md or NOTES.md names, and that could hurt a user. A pad is (strength, comfort limit, response ms, heat limit ms, cooling percent), and P is (200, 100, 30, 2000, 30). Scores have 120 beats a minute and 4 ticks a beat.

1. **A hot motor can take much longer to stop than it has to.** The ticket asks for rest "as quickly as it can be", and NOTES.md's open question says that a gentler start would be "a little sooner". On (200, 200, 200, 2000, 5), a lesser part has a note at tick 0, and a more important one has a note of loudness 24 at tick 32, both of length 32. Stopped at 4000, the motor brakes for 84 ms. A brake that starts gently and grows takes 55 ms, within the same comfort and heat limits. With cooling 1 and loudness 6, it's 46 ms against 17, the worst ratio that I found. Should a stop cut the vibration fastest at first, as now, or reach rest soonest?
2. **A long, soft note can be omitted as `too_hot` though it would play as written.** On (200, 200, 200, 50, 30), a score's only note has loudness 30 and length 16. It's omitted, and the child gets nothing. With a higher limit it's played whole, and its heat peaks at 39 ms, which is under 50. A tap like it is refused too. Should a note that doesn't fit at 20 ms be tried at a greater length?
3. **A loop over tunes undoes the teacher's stop.** A stop lasts until the next handing over, and README.md's first example hands over as soon as a tune ends, without looking at `is_stopped`. On P, with a note at tick 0, a caller like that has the motor driven again 335 ms after the stopped tune's last frames. Should the example check `is_stopped`?
4. **Lamps together flash faster than 3 times a second.** On four of P, four red parts take turns at sixteenths. Some lamp lights every 125 ms, which is 8 flashes a second for a child who sees them all.
5. **A new `Player` forgets heat.** On (200, 200, 60, 2000, 20), 16 held quarter notes that are played twice in a row, each time by a new player, reach twice the heat limit with no warning.
6. **A motor that never cools allows only one tune.** On (200, 100, 30, 2000, 0), a tap that's stopped after 1 ms makes the next handing over fail with `never_cools`. Going on, even to lower a comfort limit, then takes a new player.

Two more are as an earlier ticket settled them. The most important part can go to a pad that's limited to 0.01 g while a lesser one gets 0.8 g, and a note can be held for half an hour.
