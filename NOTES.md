# Notes

## Open questions
- **Is pedaling backward negative work?** SPEC.md counts backward pressure as negative. Here work is torque times the angle turned, so holding back a bike that's going forward is negative. But pushing a crank backward, when it really turns backward, is positive. If it weren't, a rider who rocks in a track stand would pile up work that was never done.
- **How light a press has to stop zeroing?** No gauge can tell a small, perfectly steady weight from its own drift. The meter draws the line at what the invented chip can drift, which is 5 N·m from its factory zero, and far less once it has a zero of its own. A load below that line, held without a tremor for 4 seconds, is taken for drift.
- **Is a stroke a whole turn, or one leg's half?** Here it's a whole turn. The meter reports what its one gauge measures, and doesn't double it for the other leg.

## Rules that must always hold
1. Pressing on the pedals at the start gate never zeroes the meter.
2. The meter learns its zero and its temperature correction only while the crank is still and unloaded.
3. The strokes' work adds up exactly to the session's total, and none is lost or counted twice where two strokes meet.
4. Backward pressure counts as negative work.
5. A revolution with missing samples is marked incomplete.
6. A standing start is timed from when the crank moves, and not from when the rider began to wait.
7. The meter's state is a few hundred bytes, however long the session is.
