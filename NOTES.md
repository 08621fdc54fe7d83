# Notes

## Open questions about the spec
- Where should the stops of a handed-over position's bonds be reported? The ticket takes those bonds off the list at once, and names no event for them, but rule 2 needs a stop for each. For now the handover itself returns them, so they can be filed under the old name, and the next tick doesn't repeat them.
- Does "changes nothing for pairs that don't include it" mean to the last bit? I took it as rule 1 does. Among more than about a hundred series, a handover can change the tick at which another pair's correlation is worked out afresh, and so its last bits. Ruling that out would change today's answers.

## Rules that must always hold
1. I'm told of just the pairs that a full comparison of the filled windows would find, apart from rounding at the threshold. That holds however long the window is or the watcher has run, and however large, small or spiky my numbers are.
2. A pair's reports go start, stop, start, stop. I never get two of a kind in a row, or a stop first, whatever late readings I give or positions I hand over.
3. A series that's constant or incomplete over the window is listed as such, and is never paired. So it's never paired on more or longer filling than I allowed, or when its real readings in the window are all equal.
4. A bond's length is the number of ticks in a row at which it has held.
5. A tick, a late reading or a handover that's refused changes nothing. A refused tick keeps the late readings and handovers that were accepted before it.
6. An event holds its bond as `bonds()` has it, or last had it. Events and bonds are in order of pair.
7. The threshold and the limits stay as I set them, and a bond's correlation reaches the threshold with the sign of its direction.
8. No setting or reading makes the package panic or hang, as long as the watcher fits in memory.
9. The answers are the same on any number of cores.
10. A missing reading is filled only with its series' last real reading before it, and only if that came at most the longest gap earlier. Each series that isn't incomplete and has filled readings in its window is listed, with how many.
11. From the next tick on, a late reading counts as if it had come on time. Until then the bonds stay as they are, and it never replaces a real reading.
12. When I hand a position over, its bonds are gone at once, and the new series begins like one in a new watcher. No reading of the old series counts toward its status, fills or correlations, and no late reading reaches back before its first tick.
13. Handing over a position changes nothing for pairs that don't include it, apart from rounding as in rule 1.

## Other rules
- A correlation that's exactly on the threshold counts, so that scaled copies of a series stay bonded at a threshold of 1. To that end, one that falls short by a ten-billionth of the threshold counts too.
- There's no tolerance for "constant": a series that changes in its last bit is varying. 0 and -0 are equal.
- A bond's length doesn't include the window that led up to it, so it's 1 at the tick when it starts.
- The lists of constant, incomplete and filled series are whole at each tick, and not just what has changed.
- The number of series is fixed. One that hasn't begun, or has ended, is given missing readings. Its position can be handed over to another.
- A watcher isn't refused for being too large for memory. `Watcher.new` reserves addresses for all the windows, and the program stops there if it can't have them, as with 5,000 series and a window of 86 million ticks. A smaller one may run out later, as its windows fill or its bonds grow.
- If several settings are bad, the limits are reported after the others, in the order longest gap, most filled, lateness.
