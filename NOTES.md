# Notes

## Open questions
- **Should the lamps have a flash limit?** They flash with every note, which can be more than three times a second. The spec sets no limit on light, so there is none. Ask before seating a child who is sensitive to flashing.
- **Is the comfort limit a peak or a dose?** It's taken to be the strongest vibration that a child may feel at any moment. Total exposure over a lesson isn't limited.
- **Must arranging do without allocation too?** "Without allocation" is taken to cover playback, where the motor models run in real time. Arranging happens once beforehand, and allocates.
- **How fast does a pad cool?** The spec gives only a heat limit, which says little without a rate of cooling. So each pad has to state one.

## Rules that must always hold
1. No pad is driven beyond the comfort limit set for its child, even to start or brake its motor.
2. No motor gets hotter than its heat limit.
3. Every note of the score appears exactly once, as either played or omitted.
4. When notes compete, the more important part is kept: a part never loses a note, or any of a note's length, to a less important one.
5. A played note is really felt: it's at its full level on its beat, and the pad is still before the next one starts.
6. Playback never allocates and never crashes.
