# Notes

## Open questions
- **Should the lamps have a flash limit?** They flash with every note, which can be more than three times a second. The spec sets no limit on light, so there is none. Ask before seating a child who is sensitive to flashing.
- **Is the comfort limit a peak or a dose?** It's taken to be the strongest vibration that a child may feel at any moment. Total exposure over a lesson isn't limited.
- **Must arranging do without allocation too?** "Without allocation" is taken to cover playback, where the motor models run in real time. Arranging happens once beforehand, and allocates.
- **How fast does a pad cool?** The spec gives only a heat limit, which says little without a rate of cooling. So each pad has to state one.

## Rules that must always hold
1. No pad is driven beyond the comfort limit set for its child, even to start or brake its motor.
2. No motor gets hotter than its heat limit.
3. Every note of the score appears exactly once, as either played or omitted.
4. When notes compete, the more important part is kept: a part never loses a note, or any of a note's length, to a less important one.
5. A played note is really felt: it's at its full level on its beat, and the pad is still before the next one starts.
6. Playback never allocates and never crashes.

## Other rules
- Of two parts with the same importance, the one that's listed first wins.
- Parts choose pads in order of importance, and each stays on one pad for the whole tune. It takes the pad where it loses the fewest notes. Ties go to the pad with the fewest notes so far, then the slowest, then the one that's felt most strongly, then the first.
- A pad that gets no part doubles one. The parts take turns, the most important first. It doubles only played notes, and those that it has to skip aren't listed as omitted.
- A comfort limit of 0 turns a pad off, and its lamp too. To change a limit, arrange the tune again.
- Loudness 100 is 80% of the pad's comfort limit, or of its strength if that's less. The rest is for starting the motor quickly.
- A note is held for at least 20 ms, even if it's written shorter, and a pad is still for at least 20 ms between notes.
- Within a part, notes on the beat are kept first, then half beats, then quarter beats, then the rest. Among those the earlier note wins, and in a chord the loudest.
- A note is shortened, for time or for heat, before any note of its own part is omitted. Earlier notes get any spare heat first.
- Whether a note fits is judged at its shortest. So a soft note can be omitted as too hot even where holding it longer would have let the motor cool before it brakes.
- A lamp comes on at the beat in its part's color, scaled by the note's loudness, and fades while the motor brakes.
- The last frames of a tune turn every motor and lamp off.
- A score has one tempo, and its notes have no pitch.
- Strengths and comfort limits go up to 50 g, and response times from 1 ms to 1 s. Those are the ranges of the fixed-point model.
