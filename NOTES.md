# Notes

## Rules that must always hold
These hold for any mix of tunes, taps, moved ends and stops that one player is given.

1. No pad is driven beyond the comfort limit set for its child, even to start or brake its motor.
2. No motor gets hotter than its heat limit.
3. Every note of the score appears exactly once, as either played or omitted.
4. When notes compete, the more important part is kept: a part never loses a note, any length or any light to a less important one.
5. Unless the player is stopped, a played note is really felt: it's at its full level on its beat.
6. A pad is still for at least 20 ms between any two of its notes or taps.
7. No lamp gets brighter, in any of its three colors, twice in less than 334 ms.
8. Taps never change the tune. Whatever is tapped, each note has the same drives, vibration and light, at the same times, as with no taps.
9. From a stop until the next handing over, no motor is driven forward or speeds up, and no lamp is lit.
10. A tune's last frames turn every motor and lamp off, and a stopped tune always gets to them.
11. A step, a tap, a stop and moving the end never allocate and never crash, and take no longer in a long tune than in a short one.
12. With heat to spare, and ticks of at least 1 ms, writing a tune of one part some whole beats later never changes which of its notes are played or lit.
13. A black note or tap never keeps another that's played from being lit.

## Other rules
### Scores and pads
- A score has one tempo, and its notes have no pitch. `arrange` refuses it only if a note names a part that isn't there.
- Strengths and comfort limits go up to 50 g, and response times from 1 ms to 1 s. The model closes 1/`response_ms` of the gap to a new speed in each millisecond, so a `response_ms` of 1 has no lag at all.
- The comfort limit is a peak. Total exposure isn't limited, so a motor that stays cool will hold a note for half an hour. A limit of 0 turns a pad and its lamp off. To change a limit, arrange the tune again and hand it over.
- Loudness 100 is 80% of the pad's comfort limit, or of its strength if that's less. A note counts as played however faint it is, so a low comfort limit doesn't bar a pad from any part.

### Which pad plays a part
- Parts choose pads in order of importance, and of two equal parts the one that's listed first counts as the more important. Each stays on one pad for the whole tune.
- A part takes the pad where it loses the fewest notes. Ties go to the pad with the fewest notes so far, then the one where heat takes the least time from the part's notes, then the slowest, then the one that's felt most strongly, then the first. The time that heat takes is how much longer the notes that the part plays there would be held with no heat limit, leaving the other parts' notes as they are.
- A pad that gets no part doubles one. The parts take turns, the most important first. It doubles only played notes, and those that it has to skip aren't listed as omitted. Those that it plays count as its own for `note_counts`, its lamp, its taps and the rest before a tune.
- Arranging treats a pad that's kept for taps as off. It takes taps up to its own comfort limit.

### Which notes are played
- Within a part, notes on the beat are kept first, then half beats, then quarter beats, then the rest. Among those the earlier note wins.
- A chord keeps its loudest note, then the one that's written longest in ticks, and then the one that's listed first. Notes of one part and one stress are a chord if they start in the same millisecond.
- A note that's too close to the notes on both sides of it names the earlier.
- A note or a tap is held for at least 20 ms unless it's stopped, and beyond that for as much of its length as heat, the next note and the tune's end allow. A note is shortened before any note of its own part is omitted, and earlier notes get any spare heat first.
- Whether a note or a tap fits is judged with a hold of 20 ms, as is the stillness that a written gap leaves. So a soft note or tap can be too hot even where holding it longer would have let the motor cool before it brakes.

### Lamps
- A lit note or tap turns the lamp on at its beat, in its color scaled by its loudness and rounded down. The lamp fades while the motor brakes.
- Two notes both light a lamp only if their written gap is at least 334 ms, so at 180 beats a minute every other beat is lit. The lamp goes to the more important part, then to the stronger beat, and then to the earlier note. Any other note is only felt, and is still listed as played.
- A tap is lit unless its beat is less than 334 ms from that of a lit note or tap on its pad, past or still to come.
- A note or a tap whose color comes out black isn't lit and takes no turn at the lamp, so `Color {}` makes a part that's only felt. One that it crowds off the motor isn't played, and so isn't seen either.

### Taps
- A tap's length is 0 to 60,000 ms. It's played as a note would be, on its pad alone and from the very next frame. Taps aren't in `played`, `omitted` or `note_counts`.
- A refused tap changes nothing, and gets the first of these reasons that applies:
  - `no_pad`, if there's no such pad or it's off;
  - `too_late`, if it wouldn't be over in time for the last frames, or the player is stopped;
  - `outranked(n)`, if it would leave less than 20 ms of stillness around a note of its pad, of which n is the earliest;
  - `blurred`, if it would leave less than that after an earlier tap, or a note of the tune before;
  - `too_hot`, if the motor would pass its heat limit, during the tap or in a later note.
- `move_end_to` can only move the end later, to any time, and that reopens a finished player unless it's stopped. It doesn't lengthen a tap that has been answered, and the next tune has its own end.

### Stopping
- A stop works in free play and in the rest before a tune too. The end becomes the first frames after it in which everything is off, and `end_ms` has their time at once. A player that had finished gives no more frames.
- In each millisecond a stopped motor gets the strongest brake that comfort and heat allow, even where a gentler start would reach rest much sooner.
- Until the next handing over, a second stop or moving the end changes nothing. The arrangement's lists and counts still describe the tune played whole.
- A note or a tap that's stopped before its beat hasn't lit the lamp, and one that never started holds back no later tap. For one that's cut short, the 20 ms of stillness count from its pad's first frame that's off.

### Handing over
- A refused tune changes nothing, and gets the first of these reasons that applies:
  - `still_playing`, if the last frames haven't been given, wherever a stop or `move_end_to` has put them;
  - `different_pads`, if the pads differ in number, or in anything but their comfort limits and which are kept for taps;
  - `never_cools`, if a motor that the tune uses is warm, and its `cooling_percent` is 0.
- The rest before a tune is no longer than it has to be, and time counts up through it toward the tune. It's counted in steps, since time that passes between steps cools nothing.
- A tune uses a motor if it plays a note there. Any other motor goes on cooling, and the heat that it has left counts against its taps and toward any later tune that uses it. `cool_down_ms` is the time until every motor is cold, used or not.
- Taps are taken during the rest, which gets no longer. Their heat counts toward the next rest.
