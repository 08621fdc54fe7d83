# Notes

## Open questions about the spec
None.

## Rules that must always hold
1. I'm told of just the pairs that a full comparison of the filled windows would find, apart from rounding at the threshold, and a correlation that's exactly on it counts. That holds however long the window is or the watcher has run, and however large, small or spiky my numbers are.
2. A pair's reports go start, stop, start, stop. I never get two of a kind in a row, or a stop first, whatever late readings I give and however many positions I hand over.
3. A series that's constant or incomplete over the window is listed as such, and is never paired. So it's never paired on more or longer filling than I allowed, or when its real readings in the window are all equal.
4. A bond's length is the number of ticks in a row at which it has held.
5. A tick, a late reading or a handover that's refused changes nothing, and a handover of many positions is refused whole. A refused tick keeps the late readings and handovers that were accepted before it.
6. An event holds its bond as `bonds()` has it, or last had it. Events and bonds are in order of pair.
7. The threshold and the limits stay as I set them, and a bond's correlation reaches the threshold with the sign of its direction.
8. No setting or reading makes the package panic or hang, as long as the watcher fits in memory.
9. The answers are the same on any number of cores.
10. A missing reading is filled only with its series' last real reading before it, and only if that came at most the longest gap earlier. Each series that isn't incomplete and has filled readings in its window is listed, with how many.
11. From the next tick on, a late reading counts as if it had come on time. Until then the bonds stay as they are, and it never replaces a real reading.
12. When I hand a position over, its bonds are gone at once, and the new series begins like one in a new watcher. No reading of the old series counts toward its status, fills or correlations, and no late reading reaches back before its first tick.
13. Handing over a position changes nothing for pairs that don't include it, apart from rounding as in rule 1.

## Other rules
- A correlation that falls short by a ten-billionth of the threshold counts too, so that rounding can't stop one that's exactly on it, such as that of scaled copies at a threshold of 1.
- There's no tolerance for "constant": a series that changes in its last bit is varying. 0 and -0 are equal.
- A bond's length doesn't include the window that led up to it, so it's 1 at the tick when it starts.
- The lists of constant, incomplete and filled series are whole at each tick, and not just what has changed.
- The number of series is fixed. One that hasn't begun, or has ended, is given missing readings. Its position can be handed over to another.
- A watcher isn't refused for being too large for memory. `Watcher.new` reserves addresses for all the windows, and the program stops there if it can't have them, as with 5,000 series and a window of 86 million ticks. A smaller one may run out later, as its windows fill or its bonds grow.
- If several of the positions in a handover don't exist, the first in the list is reported.
- If several settings are bad, the limits are reported after the others, in the order longest gap, most filled, lateness.
