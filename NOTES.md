# Notes

## Open questions
None.

## Rules that must always hold
1. The phases of a mixture together contain exactly my alloy's amount of each element, and no
   proportion is negative.
2. No mixture of my table's phases has a lower energy than the one I'm given, and I'm told that
   there's no mixture only if there's none.
3. A phase is called unstable only with a mixture of the same composition and a lower energy.
4. If mixtures tie exactly, I'm told of them all, once each, in whatever order my rows are.
5. As an element is added, no point where a phase appears or vanishes is missed, and none is made up.
6. No brittle phase can form in a range that I'm told is free of them. That includes everything from
   one limit of `--decimals` to the other, even if a limit then isn't the nearest. No limit is a
   composition that the table can't make.
7. No number is rounded, unless it's marked with `~` and the exact one is beside it, or it's a limit in
   the section of `--decimals`.
8. No phase is left out because of a column whose name doesn't have the form of a symbol.
9. By weight, the phases of a mixture together hold exactly my alloy's weight of each element.
10. The masses never change what forms. An alloy by weight has the same phases, ties, energies, events
    and verdicts as that alloy by atoms, and a composition is in a free range by weight just if it is
    by atoms.
11. What I'm told to weigh out makes exactly my melt, and each addition brings it exactly to its point.
12. A limit differs from the exact end of its range by at most one in its last digit.
13. `--decimals` only adds its section. The rest of the report and the exit code are as they are without it.
14. The ratio that's stated under the limits is exactly the one at which they're free of brittle phases.
15. No phase in a report has a name that begins with `#`.

## Other rules
- Amounts and proportions are by atoms, or all by weight with `--by-weight`. Either way, the table's rows
  are ratios of atoms, and every energy is per atom.
- A bad row in the masses refuses the file, with its name and the line, even if I don't use that row.
  Its other columns are ignored, even if their names are blank or repeated.
- Each element that I name, even at 0, or add needs a mass, and the first in the heading's order that has
  none is named. A bad file or a bad amount is reported before that.
- One element may be the balance, written `bal` in small letters. It gets what the others leave of 100,
  and if that's nothing, it's the same as 0. Others that make more than 100 are refused.
- `--melt` needs `--by-weight`. Each weight to add is counted from the starting melt, and there's one for
  each of the addition's points but the start and the end.
- `--decimals` needs `--add`, and one digit from 0 to 6, so `02` and `+2` are refused. A missing `--add`
  is reported before a bad digit, and both before a bad file or amount.
- A free range's limits are the nearest to its ends, with a half going up, if everything from one limit to
  the other is free. If any of it is brittle, uncertain or can't be made, an upper limit that's above the
  range goes down by one in its last digit. If that isn't enough, a lower limit that's below the range
  goes up by one. If the limits have then crossed, the range has no line.
- A limit may be rounded to below the starting alloy's share, if the alloy is free there too.
- The limits end with the ratio of my other elements, in the heading's order and without any at 0. Its
  numbers are the smallest whole ones, however long they are. There's no such line if it would name just
  one element, or if there are no limits. It's there even if the only limit is 100%.
- The added element doesn't count among the alloy's four, so it may be a fifth.
- A range where a brittle mixture ties with one that isn't brittle is uncertain, and not free.
- A huge tie isn't summarized. Every mixture is listed.
- Wherever the pure elements' rows are, an answer is about as fast as with them first. The order of the
  other rows may matter, as README.md says.
- In a tie, a phase appears when the first tied mixture has it, and vanishes when the last loses it.
  A point where only the choice of mixtures changes is reported too.
- A point's events are in order: those on reaching it, and then those on leaving it. So a phase that
  runs out there and forms again vanishes and then appears, and one that forms only there appears and
  then vanishes.
- A phase that ties with other mixtures is called stable, and they're listed.
- Pure elements aren't assumed. A composition that the table can't make is reported as that, and
  isn't called free of brittle phases. An addition is followed even if it starts from one.
- The table may have any number of elements. One that's given as `Ti=0` doesn't count among the
  alloy's four, but brings its phases into `--stability`.
- The added element may be in the alloy already, but can't be all of it.
- A column that isn't the phase, its energy or `brittle` has to be named like a symbol, as README.md
  says, whatever the alloy and the options are. The first that isn't is named, with the header's line,
  before any complaint about a row or a repeated column. A missing column, or a name that's blank or
  has a control character, is reported before it.
- The first bad row is the one that's reported, even if a later one has an unclosed quote. A name that
  begins with `#` is that row's complaint, unless it has the wrong number of cells or a control character
  in the name.
- Phase names have to differ. Elements are spelled as in the header, with the same capitals.
- A number can have at most 5,000 digits, and a power of ten of at most 5,000 either way.
