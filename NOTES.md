# Notes

## Open questions about the spec
- **Is a bond that turns from together to opposed still one bond?** We say no. It stops, and a new one starts in the same tick.
- **How does a reading go missing, when each tick has one for every series?** We take NaN and the infinities to mean "no reading".
- **Can series come and go?** The spec doesn't say, so their number is fixed. One that hasn't begun, or has ended, is given missing readings.
- **Do the summaries have to slide at every tick, with every bond checked in full each time?** We say no, as long as the pairs are the same. The summaries and the grid are renewed every so many ticks, and a near pair is checked in full once and then kept up by a sliding update. With only a hundred series or so, every pair is kept up that way, with no grid.
- **Should a watcher that's too large for memory be refused?** The spec gives no limit, so we set none. `Watcher.new` reserves addresses for all the windows, and the program stops there if it can't have them, as with 5,000 series and a window of 86 million ticks. A smaller one may run out later, as its windows fill or its bonds grow. Refusing it would take a memory limit as another setting.

## Rules that must always hold
1. I'm told of just the pairs that a full comparison would find, apart from rounding at the threshold. That holds however long the window is or the watcher has run, and however large, small or spiky my numbers are.
2. A pair's reports go start, stop, start, stop. I never get two of a kind in a row, or a stop first.
3. A series that's constant or incomplete over the window is listed as such, and is never paired.
4. A bond's length is the number of ticks in a row at which it has held.
5. A tick that's refused changes nothing.
6. An event holds its bond as `bonds()` has it, or last had it. Events and bonds are in order of pair.
7. The threshold stays as I set it, and a bond's correlation reaches it with the sign of its direction.
8. No setting or reading makes the package panic or hang, as long as the watcher fits in memory.
9. The answers are the same on any number of cores.

## Other rules
- A correlation that's exactly on the threshold counts, so that scaled copies of a series stay bonded at a threshold of 1. To that end, one that falls short by a ten-billionth of the threshold counts too.
- There's no tolerance for "constant": a series that changes in its last bit is varying. 0 and -0 are equal.
- A bond's length doesn't include the window that led up to it, so it's 1 at the tick when it starts.
- The lists of constant and incomplete series are whole at each tick, and not just what has changed.
