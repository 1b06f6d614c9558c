# Notes

## Rules that must always hold
1. No pad is driven beyond the comfort limit set for its child, by a note, a tap or a stop, even to start or brake its motor.
2. However many tunes, taps and stops one player is given, no motor gets hotter than its heat limit.
3. Every note of the score appears exactly once, as either played or omitted.
4. When notes compete, the more important part is kept: a part never loses a note, any length or any light to a less important one.
5. Unless the player is stopped, a played note is really felt: it's at its full level on its beat, and the pad is still before the next one starts.
6. A step of playback, a tap, a stop and moving the end never allocate and never crash, and take no longer in a long tune than in a short one.
7. No lamp gets brighter, in any of its three colors, twice in less than 334 ms, for any mix of notes, taps, stops and handings over.
8. A pad is still for at least 20 ms between any two of its notes or taps, even across a stop or a handing over.
9. Taps never change the tune. Whatever is tapped, each note has the same drives, vibration and light, at the same times, as with no taps.
10. From a stop until the next handing over, no motor is driven forward or speeds up, and no lamp is lit.
11. A stopped tune always ends, and in its last frames every motor is still.
12. With heat to spare, and ticks of at least 1 ms, writing a tune of one part some whole beats later never changes which of its notes are played or lit.
13. A black note or tap never keeps another that's played from being lit.

## Other rules
- Of two parts with the same importance, the one that's listed first wins, both the motor and the lamp.
- Parts choose pads in order of importance, and each stays on one pad for the whole tune. It takes the pad where it loses the fewest notes. Ties go to the pad with the fewest notes so far, then the one where heat takes the least time from the part's notes, then the slowest, then the one that's felt most strongly, then the first.
- The time that heat takes is the total for which the part's notes on that pad would be held with no heat limit, less the total with it. It counts only the notes that the part plays there with the limit, and leaves the other parts' notes as they are.
- A pad that gets no part doubles one, unless it's kept for taps. The parts take turns, the most important first. It doubles only played notes, and those that it has to skip aren't listed as omitted.
- No pad is promised a note. One whose part has a single note is still for the rest of the tune, and one that's too hot for any note stays still and dark.
- The comfort limit is a peak: the strongest vibration that a child may feel at any moment. Total exposure isn't limited, so a motor that stays cool will hold a note for half an hour.
- There's no faintest vibration, so a note counts as played however faint it is. A low comfort limit doesn't bar a pad from any part.
- A comfort limit of 0 turns a pad off, and its lamp too. To change a limit, arrange the tune again and hand it over.
- Loudness 100 is 80% of the pad's comfort limit, or of its strength if that's less. The rest is for starting the motor quickly.
- A note or a tap is held for at least 20 ms, even if its length is less, unless it's stopped.
- Within a part, notes on the beat are kept first, then half beats, then quarter beats, then the rest. Among those the earlier note wins, so off the grid a soft grace note wins over the loud note just after it.
- A note that's too close to the notes on both sides of it, by their beats or by their written gaps, names the earlier.
- A chord keeps its loudest note, then the one that's written longest in ticks, and then the one that's listed first. Notes of one part and one stress are a chord if they start in the same millisecond.
- A note is shortened, for time or for heat, before any note of its own part is omitted. Earlier notes get any spare heat first.
- Whether a note or a tap fits is judged at its shortest. So a soft one can be turned down as too hot even where holding it longer would have let the motor cool before it brakes.
- A lit note turns the lamp on at the beat in its part's color, scaled by the note's loudness, and it fades while the motor brakes.
- A black note or tap competes for the motor like any other. One that it crowds out isn't played, and so isn't seen either.
- A pad that doubles a part chooses which notes to light from those that it plays itself.
- Arranging treats a pad that's kept for taps as off. It takes taps up to its own comfort limit, and the mark may change at a handing over.
- A tap is answered at once. It's played as a note would be, on its pad alone and from the very next frame, for as much of its length as heat, the next note and the end allow. A refusal changes nothing.
- A note that a pad only doubles outranks a tap there too.
- A tap is lit unless it comes out black, or its beat is less than 334 ms from that of a lit note or tap on its pad, past or still to come.
- Taps are taken during the rest after a handing over, which gets no longer. Their heat counts toward the next rest, so a tap that warms a motor that never cools bars every later tune that uses it.
- `move_end_to` can only move the end later, to any time, and that reopens a finished player unless it's stopped. It doesn't lengthen a tap that has been answered, and the next tune has its own end.
- A stop is never refused. It drops what's left of the tune and its taps, and the end becomes the first frames after it in which everything is off. A player that had finished gives no more frames.
- The heat limit wins over a quick stop. In each millisecond a stopped motor gets the strongest brake that comfort and heat allow, even where a gentler start would reach rest much sooner.
- A stop lasts until the next handing over. Until then a second stop or moving the end changes nothing, and a tap on a pad that's on is too late.
- A note or a tap that's stopped before its beat hasn't lit the lamp, and one that never started holds back no later tap. For one that's cut short, the 20 ms of stillness count from its pad's first frame that's off.
- A stop doesn't change the arrangement, whose lists and counts describe the tune played whole.
- A player takes its next tune only at the end, wherever a stop or `move_end_to` has put that.
- The last frames of a tune turn every motor and lamp off.
- The rest before a tune is counted in steps. Time that passes between steps cools nothing. The whole bench waits for the slowest to cool of the motors on which that tune plays a note, even a doubled one.
- Arranging, making a player and handing over may allocate.
- Each pad states its cooling, since a heat limit says little without it.
- A score has one tempo, and its notes have no pitch.
- The model closes 1/`response_ms` of the gap to a new speed in each millisecond. That's about half a millisecond quicker than a true time constant, so a `response_ms` of 1 has no lag at all.
- Strengths and comfort limits go up to 50 g, and response times from 1 ms to 1 s. Those are the ranges of the fixed-point model.
