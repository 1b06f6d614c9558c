# Reviews
Each describes the program as it was then. Gaps 3, 9 and 10 have since been mended, and so has 7, except that only steps cool a motor. Gap 1 is settled as the program stands.

## 2027-01-08, after stopping was added
**No bug found.**

### What was tried
All of it was done from another project, which imported the package.
- README.md's three examples and the demo. They print what it says.
- 10,000 random lessons of tunes, taps, moved ends, stops and handings over, with pads at the ends of their ranges. That's 11.7 million frames and 33,000 stops, of which 12,800 found a motor moving. A separate model checked comfort, heat, flashes, stillness, taps' beats and the length of each stop. No stop ended later than its tune would have, or braked for more than 0.7 response times, rounded up.
- A million notes as one chord, in reverse order, and all cut short by heat; 1,000 parts; 1,000 pads; no pads; and the latest and longest notes. Nothing panicked, and the slowest took 6 s to arrange. A stop took 6 µs among 200 notes and among 200,000.

### For the owner to decide
These are gaps that README.md or NOTES.md names, and that could hurt a user. A pad is (strength, comfort limit, response ms, heat limit ms, cooling percent), and P is (200, 100, 30, 2000, 30). Scores have 120 beats a minute and 4 ticks a beat.

1. **A hot motor can take much longer to stop than it has to.** The ticket asks for rest "as quickly as it can be", and NOTES.md's open question says that a gentler start would be "a little sooner". On (200, 200, 200, 2000, 5), a lesser part has a note at tick 0, and a more important one has a note of loudness 24 at tick 32, both of length 32. Stopped at 4000, the motor brakes for 84 ms. A brake that starts gently and grows takes 55 ms, within the same comfort and heat limits. With cooling 1 and loudness 6, it's 46 ms against 17, the worst ratio that I found. Should a stop cut the vibration fastest at first, as now, or reach rest soonest?
2. **A long, soft note can be omitted as `too_hot` though it would play as written.** On (200, 200, 200, 50, 30), a score's only note has loudness 30 and length 16. It's omitted, and the child gets nothing. With a higher limit it's played whole, and its heat peaks at 39 ms, which is under 50. A tap like it is refused too. Should a note that doesn't fit at 20 ms be tried at a greater length?
3. **A loop over tunes undoes the teacher's stop.** A stop lasts until the next handing over, and README.md's first example hands over as soon as a tune ends, without looking at `is_stopped`. On P, with a note at tick 0, a caller like that has the motor driven again 335 ms after the stopped tune's last frames. Should the example check `is_stopped`?
4. **Lamps together flash faster than 3 times a second.** On four of P, four red parts take turns at sixteenths. Some lamp lights every 125 ms, which is 8 flashes a second for a child who sees them all.
5. **A new `Player` forgets heat.** On (200, 200, 60, 2000, 20), 16 held quarter notes that are played twice in a row, each time by a new player, reach twice the heat limit with no warning.
6. **A motor that never cools allows only one tune.** On (200, 100, 30, 2000, 0), a tap that's stopped after 1 ms makes the next handing over fail with `never_cools`. Going on, even to lower a comfort limit, then takes a new player.

Two more are as an earlier ticket settled them. The most important part can go to a pad that's limited to 0.01 g while a lesser one gets 0.8 g, and a note can be held for half an hour.

## 2027-01-08, a second look, at what's only tested
**No bug found.**

### What was tried
The first review looked for harm in playback. This one checked that the choices are the ones that NOTES.md and the tickets ask for, from another project and against models written for the purpose in Python.
- **Arranging.** 10,000 random scores with many ties, chords and tight heat limits. They had 150,000 notes, of which 10,600 were too hot, and 10,800 doubling pads. Each part's pad, each omission, and every drive and lamp color agreed.
- **Taps' answers.** 30,000 lessons, with taps and stops aimed at the edges of the 20 ms and 334 ms rules. That's 546,000 taps and 135,000 stops. Every reason, length, light, rest and end agreed, so no tap was refused or left dark without need after a stop or a handing over.
- **The same tune, written another way.** On 3,000 scores, nothing that's felt or seen changed with three times the ticks, with every note listed twice, or with an empty part and a pad that's off. Moved 4 billion ticks later, each kept its pads and omissions.
- **Time.** 100,000 notes took under 1 s to arrange in 1 to 2,048 parts, and on hot, slow and lagless motors. Empty parts aren't free: 2,048 of them beside one full part took it from 0.06 s to 6 s, which README.md's formula allows.
- **Proving from a caller.** `stet prove deps` passes. A caller can prove `never panics` of its own function that calls `step` and `move_end_to`. With `tap` in it, a plain `stet prove` was inconclusive about two sums in the heat forecast. No tap panicked.

### For the owner to decide
The first review's six are still open. These five also follow from rules in NOTES.md, and are written as those are.

7. **The whole bench can wait ten minutes for a pad that's off.** The pads are (200, 200, 60, 60000, 10) and P, and the tune is 360 held quarter notes. It goes to P, and the other pad only doubles it. The next tune has that pad turned off, and still comes after a rest of 599,664 ms. Only steps cool a motor, so a lunch break with no steps takes nothing off that, and the one way round is a new player (5). Should a tune wait only for the motors that it uses, and should a caller be able to say that time has passed?
8. **A chord loses its held note to one that's barely louder.** On P, one part has two notes at tick 0: one of length 0 and loudness 100, and one of length 16 and loudness 99. The child feels 20 ms, and not 2 s. An earlier ticket mended this for equally loud notes, but a chord that's played by hand seldom has those, even once it's snapped to the grid. Should the note that's kept take the chord's longest length?
9. **At 180 beats a minute, the lamp shows a rhythm that isn't in the tune.** On P, steady quarter notes are felt evenly, but light the lamp at 0, 666, 1000, 1666, 2000 ms and so on, long and short in turn. At 179 every beat is lit, and at 181 every other one. The beats are 333 or 334 ms apart once they're rounded, so this is just what the flash rule says. Should it light every other beat here too?
10. **A black part can keep the lamp dark for a whole tune.** `Color {}` is the plain way to write a part that's only felt. On P, such a part has 8 notes of length 0 on the beats, and a lesser red part has 8 on the half beats. All 16 are felt, and the lamp never lights, though the red ones are 500 ms apart. Should a black note give up its turn?
11. **A held note is cut off by any later note of its part.** On two of P, a part has a note of length 64 at tick 0, and notes of length 1 and loudness 20 at ticks 1 and 32. The 8 s note is held for 81 ms on both pads, and doesn't resume. It's listed as played, and the arrangement doesn't say how long any note is held. Should it?
