# Notes

## Open questions
None.

## Rules that must always hold
1. The phases of a mixture together contain exactly my alloy's amount of each element, by atoms and by
   weight, and no proportion is negative.
2. No mixture of my table's phases has a lower energy than the one I'm given, and I'm told that
   there's no mixture only if there's none.
3. A phase is called unstable only with a mixture of the same composition and a lower energy.
4. If mixtures tie exactly, I'm told of them all, once each, however many they are and in whatever order
   my rows are.
5. As an element is added, no point where a phase appears or vanishes is missed, and none is made up.
6. Wherever I'm told that the alloy is free of brittle phases, the table can make it and no brittle phase
   can form. That includes everything from one limit of `--decimals` to the other, at exactly the ratio
   that's stated. A limit needn't then be the nearest, but it differs from the exact end of its range by
   at most one in its last digit.
7. No number is rounded, unless it's marked with `~` and the exact one is beside it, or it's a limit in
   the section of `--decimals`.
8. No phase is left out because of a column whose name doesn't have the form of a symbol, and none is
   counted whose name begins with `#`.
9. The masses never change what forms. An alloy by weight has the same phases, ties, energies, events
   and verdicts as that alloy by atoms, and a composition is in a free range by weight just if it is
   by atoms.
10. What I'm told to weigh out makes exactly my melt, and each addition brings it exactly to its point.
11. `--decimals` only adds its section. It changes neither the rest of the report nor the exit code.

## Other rules
### The alloy and the options
- An element that's given as `Ti=0` doesn't count among the alloy's four, but brings its phases into
  `--stability`, and needs a mass with `--by-weight`.
- The added element may be a fifth. It may also be in the alloy already, but can't be all of it.
- `bal` is written in small letters. If the others leave it nothing, it's the same as 0, and if they make
  more than 100, they're refused.
- `--melt` is refused without `--by-weight`. `--decimals` is refused without `--add`, and so are `02` and `+2`.

### The files
- The table may have any number of elements. They're spelled as in its header, with the same capitals.
- Phase names have to differ.
- A number can have at most 5,000 digits, and a power of ten of at most 5,000 either way.
- A bad row in the masses refuses the file, with its name and the line, even if I don't use that row. The
  columns that it ignores may have blank or repeated names.

### Which complaint comes first
A missing `--add` comes before a bad digit for `--decimals`, and both come before a bad file or amount. Those
come before a missing mass, where the first such element in the heading's order is named. Within the table,
whatever the alloy and the options are, the order is:
1. A missing column, or one whose name is blank or has a control character.
2. The first column that should be named like a symbol and isn't, with the header's line.
3. A repeated column.
4. The first bad row, even if a later one has an unclosed quote. In that row, the wrong number of cells or a
   control character in the name comes first, and then a name that begins with `#`.

### The report
- Pure elements aren't assumed. A composition that the table can't make is reported as that, and an
  addition is followed even if it starts from one.
- A phase that ties with other mixtures is called stable, and they're listed.
- In a tie, a phase appears when the first tied mixture has it, and vanishes when the last loses it.
  A point where only the choice of mixtures changes is reported too.
- A point's events are in order: those on reaching it, and then those on leaving it. So a phase that
  runs out there and forms again vanishes and then appears, and one that forms only there appears and
  then vanishes.
- If the nearest limits allow anything that isn't free, an upper limit that's above its range goes down by
  one in its last digit. If that isn't enough, a lower limit that's below the range goes up by one. If the
  limits have then crossed, the range has no line.
- The ratio under the limits is in the heading's order, without any element at 0. It's left out if there
  are no limits, but not if the only limit is 100%.
- There's a weight to add for each of the addition's points but the start and the end.
