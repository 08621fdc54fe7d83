# Notes

## Rules that must always hold
1. I'm told of just the pairs that a full comparison of the filled windows would find, at the threshold and limits that I set. Only rounding at the threshold may differ, and a correlation that's exactly on it counts. That holds however long the window is or the watcher has run, and however large, small or spiky my numbers are.
2. A pair's reports go start, stop, start, stop. I never get two of a kind in a row, or a stop first, whatever late readings I give and however many positions I hand over.
3. A bond's correlation reaches the threshold with the sign of its direction, and its length is the number of ticks in a row at which it has held. An event holds its bond as `bonds()` has it, or last had it. Events and bonds are in order of pair.
4. A missing reading is filled only with its series' last real one before it, and no series is paired on more or longer filling than I allowed. One that's incomplete over the window, or whose real readings there are all equal, is listed as such and is never paired. Each that isn't incomplete and has filled readings there is listed, with how many.
5. From the next tick on, a late reading counts as if it had come on time. Until then the bonds stay as they are, and it never replaces a real reading.
6. When I hand a position over, its bonds are gone at once, and other pairs go on as they would have, apart from rounding. The new series begins like one in a new watcher: no reading of the old one counts toward its status, fills or correlations, and no late reading reaches back before its first tick.
7. A tick, a late reading or a handover that's refused changes nothing, and undoes none that was accepted before it. A handover of many positions is refused whole.
8. No setting or reading makes the package panic or hang, as long as the watcher fits in memory.
9. The answers are the same on any number of cores.

## Other rules
- A correlation that falls short by a ten-billionth of the threshold counts too, so that rounding can't stop one that's exactly on it, such as that of scaled copies at a threshold of 1.
- There's no tolerance for "constant": a series that changes in its last bit is varying. 0 and -0 are equal.
- `Watcher.new` reserves addresses for all the windows, and the program stops there if it can't have them, as with 5,000 series and a window of 86 million ticks. A smaller watcher may run out of memory later, as its windows fill or its bonds grow.
- If several of the positions in a handover don't exist, the first in the list is reported.
- If several settings are bad, the first of these is reported: a negative count, too short a window, the threshold, too many series, too long a window, the longest gap, the most filled, the lateness.
