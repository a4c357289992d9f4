# settle

Finds which phases a metal mixture separates into, in exact proportions, from your table of
compositions and energies. It can follow the addition of one element, solve for every point where a
phase appears or vanishes, and give the ranges that are free of brittle phases. It works by atoms
or by weight, and can give limits for a specification and say what to weigh out.

Build it with `stet build -o tmp/settle`.

## The table
It's a CSV file like [examples/springs.csv](examples/springs.csv), whose numbers are only illustrative:

    phase,energy_per_atom,brittle,Fe,Ni,Cr,Ti
    Fe,0,no,1,,,
    FeNi3,-0.09,no,1,3,,
    Fe2Ti,-0.29,yes,2,,,1

- **A table has no comments.** To leave a phase out, delete its row. A name that begins with `#`, once the
  spaces around it are dropped, is refused, even if your alloy would leave that phase out. Any other mark is
  just part of a name, so `fcc#2` is fine, and `//Ni3Ti` still counts as a phase.
- The energy can be in any unit. If it's for the formula as you wrote it, such as the four atoms of
  FeNi3, call the column `energy_per_formula`.
- `brittle` is `yes`, `no`, or blank for no.
- Every other column is an element. A row's amounts are a ratio of atoms, and a blank is 0.
- An element's name has the form of a chemical symbol: one capital from A to Z, and then at most one
  small letter from a to z. It needn't be a real one, so `A` and `Xx` are fine. A table with any other
  column, such as `hardness`, `HV` or `fe`, is refused, even if that column is blank.
- **A column such as `T` or `Tc` is still taken as an element.** Unless you name it in the alloy or
  add it, each phase with an amount there is left out, even a brittle one. The report's "Left out"
  line shows that.
- **A file that's cut short is accepted if what's left is valid.** That goes for the masses too. A missing
  row can hide a brittle phase, and a mass that has lost its last digits moves the limits.
- Write numbers as `-0.09`, `1.5e-3` or `2/3`. They're taken exactly, so `0.333` isn't `1/3`.

## Running it
Give an alloy of up to four elements, in parts **by atoms, unless you add `--by-weight`**.
`--stability` adds a verdict on each phase.

    $ tmp/settle examples/springs.csv Fe=60 Ni=40 --stability
    Alloy: Fe 60%, Ni 40%. All proportions are by atoms.
    Left out: 7 phases with Cr or Ti.

    Lowest energy: -0.056 per atom
      Fe 20% + FeNi 80%

    Each phase, at its own composition:
      Fe: stable
      Ni: stable
      FeNi: stable
      FeNi3: stable
      Fe3Ni: unstable, 0.015 per atom above
          Fe 50% + FeNi 50%

`--add` raises one element's share to 100%. Between two points, the proportions change linearly.

    $ tmp/settle examples/springs.csv Fe=60 Ni=40 --add Ti
    ...
    Adding Ti, while the other elements keep their ratio:
      At Ti 0%: start, Ni3Ti appears
          Fe 20% + FeNi 80%
      Then
          Fe + FeNi + Ni3Ti
      At Ti 2/17 (~11.76%): FeNi vanishes, Fe2Ti [brittle] appears
          Fe 9/17 (~52.94%) + Ni3Ti 8/17 (~47.06%)
    ...
    Free of brittle phases:
      0% <= Ti <= 2/17 (~11.76%)
      Ti = 100% exactly

**A free range doesn't say how near a brittle phase is to forming.** One whose energy is too high by just
1e-17 counts as not forming, with no warning.

Mixtures that tie exactly are all listed, in the order of your table, and any blend of them ties too.

One element can be the balance, as in `Ni=42 Fe=bal Cr=5.3`. The other amounts are then percentages,
and it gets what's left of 100. That only sets the starting alloy, so an addition dilutes it like the rest.

It exits with 1 if no mixture has the starting alloy's composition, 2 for a bad table or argument,
and 3 if the output couldn't be written.

A table of 2,000 phases takes about 20 seconds with both options. Ties cost far more, since each is
listed: if dozens of four-element phases all have the same energy, the report can take minutes and
a gigabyte of memory or more. A thousand such phases can take half a minute for just a thousand ties.

On any table, a tie is searched as if the pure elements' rows came first, so their place makes no
difference to the time. The order of the other rows still can. The known case is a large tie whose outermost
phases are compounds, because the pure elements are missing or higher in energy. With two series of 50 phases,
that took 25 times as long with those compounds last, so put them first.

## Working by weight
`--by-weight` takes a CSV file of atomic masses, like [examples/masses.csv](examples/masses.csv). It has
the columns `element` and `mass`, and any others are ignored. Each element that you name or add needs a
mass. Your amounts and every proportion are then by weight. The table's rows are still ratios of atoms,
and every energy is still per atom.

`--melt` gives the starting alloy's total weight, in any unit, and adds what to weigh out. **Each weight
to add is counted from the starting melt,** and not from the line before.

    $ tmp/settle examples/springs.csv Fe=bal Ni=40 --add Ti --by-weight examples/masses.csv --melt 250
    Alloy: Fe 60%, Ni 40%, Ti 0%. All proportions are by weight.
    By atoms: Fe 58693/95923 (~61.19%), Ni 37230/95923 (~38.81%), Ti 0%.
    Left out: 3 phases with Cr.

    Lowest energy: -26061/479615 (~-0.05434) per atom
      Fe 64389/293465 (~21.94%) + FeNi 229076/293465 (~78.06%)
    ...
    Free of brittle phases:
      0% <= Ti <= 95734/976129 (~9.808%)
      Ti = 100% exactly

    To weigh out, for a melt of 250:
      Fe 150, Ni 100, Ti 0
      To reach Ti 95734/976129 (~9.808%), add 4786700/176079 (~27.18)
      To reach Ti 3997516771/14923218721 (~26.79%), add 19987583855/218514039 (~91.47)
      To reach Ti 6373634651/17299336601 (~36.84%), add 31868173255/218514039 (~145.84)

A number with `~` is rounded to the nearest, so it can lie just outside a free range, as 9.808% does here.

## Limits for a specification
With `--add`, `--decimals N` also gives the free ranges as plain limits that you can copy. N is one digit
from 0 to 6. They're by atoms or by weight, like the rest of the report. Uncertain ranges aren't given.

    $ tmp/settle examples/springs.csv Fe=bal Ni=40 --add Ti --by-weight examples/masses.csv --decimals 2
    ...
    Free of brittle phases:
      0% <= Ti <= 95734/976129 (~9.808%)
      Ti = 100% exactly

    Free of brittle phases, to 2 decimals:
      Ti 0.00% to 9.80%
      Ti 100.00% only
      Only while Fe : Ni is 3 : 2 by weight.

**Everything from one limit to the other is free of brittle phases,** while the other elements keep their
ratio.
- The last line gives that ratio exactly, in the smallest whole numbers. It allows no tolerance:
  `Fe=bal Ni=36 Ti=9.8` forms brittle Fe2Ti. There's no such line for just one other element.
- Each end is rounded to the nearest, with a half going up, unless the line would then allow a composition
  that's brittle, uncertain or can't be made. That limit goes inward instead. Here it's 9.80%, since brittle
  Fe2Ti forms at 9.81%.
- A range that's too narrow for any such limits has no line. That can be a single share such as 1/3,
  or a range that needs more decimals. If there's no line at all, the section says `nowhere`.
- A limit can be just below your starting share, if the alloy is free there too. To find that out, the
  addition is followed again from that limit, which can double the time.

## How far to trust it
The proofs cover the calculation, and assume that the arithmetic of Stet's `big` library is right. Reading
your input and writing the report are only tested, with two exceptions. It's proved that each column that's
read as an element has passed the check for a symbol's form, though that check itself is only tested. And a
phase's name has a type that can't begin with `#`, which is checked as each row is read.

Whatever is said below of an addition holds only while the other elements keep exactly their ratio. Its
points and ranges begin at your starting share, and say nothing of lower ones.

**Checked on every run, by a check that's proved sufficient.** If a check failed, the program would
stop without printing a report. That it always finishes, and that the checks always pass, is only
tested.
- Each mixture holds exactly the alloy's amount of each element, and no negative amount of a phase.
- No mixture of the phases has a lower energy.
- If it finds no mixture, there's none.
- An addition's points and ranges run from the starting alloy to the pure element, with no gap.
- No point is missed. At every share in a range, the alloy can settle into each set of phases that's
  listed. Whatever it settles into has all of one of those sets, and no phase that's in none of them.
  If a range has no mixture, then no share in it has one.

**Proved, of every run that passes those checks.**
- Every tie is found, for the alloy, at each point and in each verdict. Any lowest mixture that isn't
  listed is a blend of others, or in a verdict, the phase itself.
- A phase is judged unstable only with a mixture of the same composition and a lower energy. If it's
  judged stable, there's no such mixture, and any that it ties with has exactly its composition and
  energy, and some of another phase.
- A phase appears at a point just if it can form there and not in the range before, or in the range
  after and not there. Vanishing is the reverse.
- No brittle phase can form at any share in a free range, including an end that belongs to it.
- From your starting share up, the free ranges hold just the shares where something forms and nothing
  brittle can. The uncertain ones hold just those where the alloy can settle both with a brittle phase
  and without one.

**Proved of each conversion between atoms and weights.** An alloy by weight is turned into atoms and
settled as above, and the answers are then turned into weights.
- The atoms' weights are exactly in the ratio of your amounts.
- In its proportions by weight, a mixture's phases together hold exactly the alloy's weight of each
  element.
- A point's share by weight is that of the same composition as its share by atoms. A composition is in a
  free or an uncertain range by weight just if it is by atoms.
- The weights to weigh out add up to exactly the melt, and have the alloy's composition. Each weight to
  add gives the element exactly the share that's beside it.

**Proved of the limits for a specification.**
- At every share from one limit to the other, by atoms or by weight, something forms and nothing brittle can.
- At each of those shares, the other elements are in exactly the ratio that's worked out for the last line.
  Just those that your alloy has get a number above 0.
- The lower limit is never above the upper one, and each differs from the exact end of its range by at
  most one in its last digit.
- A range's limits include every percentage in that range that can be written with N decimals.
- Both limits are the nearest if the program has found a free range that holds them both. That it looks
  far enough, and that one limit stays the nearest when only the other has to move, is only tested.

**Only tested.** The whole printed report is compared with that of a model which tries every set of
phases. The drawn tables have up to 22 rows and six elements, with counts of up to 10, and many ties.
They're tried by atoms and by weight. Larger tables and longer numbers have a few fixed tests.
- Reading the table, the masses and the alloy, working out a balance, and leaving out phases with other
  elements.
- That each element gets its own mass, that every proportion in a report by weight has been converted,
  and that the rest of that report is the same as by atoms.
- That there's a weight to add for just the points between the start and the end, and that it's above 0.
- That no line of limits is missing or out of order, and that `--decimals` changes nothing else in the
  report.
- That the ratio's numbers are the smallest, that each is beside its own element, and when its line is given.
- That no tie is listed twice, that no blend is listed, and that the order is the table's.
- That the place of the pure elements doesn't slow a tie, by timing drawn tables of tied series.
- That something changes at each point between the start and the end.
- Turning the checked amounts into proportions by atoms and energies per atom, and all of the wording:
  the name beside each proportion, `<` or `<=`, and the digits of each number, including a limit or one
  with `~`.

The words that the claims use are defined in [src/recipe.stet](src/recipe.stet),
[src/ties.stet](src/ties.stet), [src/weight.stet](src/weight.stet), [src/weighing.stet](src/weighing.stet)
and [src/specification.stet](src/specification.stet), and `stet prove --list-claims` lists the claims.
