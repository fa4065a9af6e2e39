# Notes

## Open questions
- **Is pedaling backward negative work?** SPEC.md counts backward pressure as negative. Here work is torque times the angle turned, so holding back a bike that's going forward is negative. But pushing a crank backward, when it really turns backward, is positive. If it weren't, a rider who rocks in a track stand would pile up work that was never done.
- **How light a press has to stop zeroing?** No gauge can tell a small, perfectly steady weight from its own drift. The meter draws the line at what the invented chip can drift, which is 5 N·m from its factory zero, and far less once it has a zero of its own. A load below that line, held without a tremor for 4 seconds, is taken for drift.
- **Is a stroke a whole turn, or one leg's half?** Here it's a whole turn. The meter reports what its one gauge measures, and doesn't double it for the other leg.

## Rules that must always hold
1. Pressing on the pedals at the start gate never zeroes the meter.
2. The meter learns its zero and its temperature correction only while the crank is still and unloaded.
3. The strokes' work adds up exactly to the session's total, and none is lost or counted twice where two strokes meet.
4. Backward pressure counts as negative work.
5. A revolution with missing samples is marked incomplete.
6. A standing start is timed from when the crank moves, and not from when the rider began to wait.
7. The meter's state is a few hundred bytes, however long the session is.

## Other rules
- The crank is at rest once it has stayed within 3° for half a second. Movement inside that is a wobble: it makes no stroke, and its work is in no total.
- A stroke that ends in a stop includes the half second that it took to be sure of the stop.
- A stroke is a standing start only if the meter saw the crank at rest for half a second before it.
- A whole turn backward is a stroke too, with a negative angle and cadence.
- A gap of up to 40 ms is bridged by a straight line, and its stroke is incomplete but still counts in the total.
- A longer gap, or a jump that would take over 600 rpm, gets no work. It ends the stroke, and the strokes on both sides are incomplete. Turns that fall wholly inside it aren't reported.
- A sample from an overloaded gauge, or from a chip that's outside its temperature range, counts as missing.
- Until the first rest, power goes by the factory's zero.
- A new zero is refused if it's further from the last than 0.5 N·m, plus 0.1 N·m a degree, plus 3 N·m an hour. So a wrong zero can take up to about three hours to give way, though a new meter forgets it at once.
- The slope comes from the coldest and the warmest rests. One that's steeper than the chip can be is refused, and the search starts again.
- The pedal's own weight isn't corrected for, and nor is any change in the gauge's sensitivity with temperature.
