# settle

This command finds which phases a metal mixture separates into, in exact proportions, from your table of
compositions and energies. Its main job is to follow the addition of one element, solve for every point
where a phase appears or vanishes, and give the ranges that are free of brittle phases.

Build it in this folder with `stet build -o tmp/settle`. Then add titanium to an alloy of iron and nickel:

    $ tmp/settle examples/springs.csv Fe=60 Ni=40 --add Ti
    Alloy: Fe 60%, Ni 40%, Ti 0%. All proportions are by atoms.
    Left out: 3 phases with Cr.

    Lowest energy: -0.056 per atom
      Fe 20% + FeNi 80%

    Adding Ti, while the other elements keep their ratio:
      At Ti 0%: start, Ni3Ti appears
          Fe 20% + FeNi 80%
      Then
          Fe + FeNi + Ni3Ti
      At Ti 2/17 (~11.76%): FeNi vanishes, Fe2Ti [brittle] appears
          Fe 9/17 (~52.94%) + Ni3Ti 8/17 (~47.06%)
      Then
          Fe + Ni3Ti + Fe2Ti [brittle]
      At Ti 13/43 (~30.23%): Fe vanishes, NiTi appears
          Ni3Ti 16/43 (~37.21%) + Fe2Ti [brittle] 27/43 (~62.79%)
      Then
          Ni3Ti + NiTi + Fe2Ti [brittle]
      At Ti 7/17 (~41.18%): Ni3Ti vanishes, Ti appears
          NiTi 8/17 (~47.06%) + Fe2Ti [brittle] 9/17 (~52.94%)
      Then
          Ti + NiTi + Fe2Ti [brittle]
      At Ti 100%: NiTi vanishes, Fe2Ti [brittle] vanishes, end
          Ti 100%

    Free of brittle phases:
      0% <= Ti <= 2/17 (~11.76%)
      Ti = 100% exactly

So this alloy can take up to 2/17 titanium before brittle Fe2Ti forms, though the example's energies are only
illustrative. Between two points, the proportions change linearly.

## Running it
Give your table, and then an alloy of up to four elements, in parts **by atoms, unless you add `--by-weight`**.
One element can be the balance, as in `Ni=42 Fe=bal Cr=5.3`. The other amounts are then percentages,
and it gets what's left of 100. That only sets the starting alloy, so an addition dilutes it like the rest.

`--add` raises one element's share to 100%. Its points and ranges hold only while the other elements keep
exactly their ratio. They begin at your starting share, and say nothing of lower ones.

**A free range doesn't say how near a brittle phase is to forming.** One whose energy is too high by just
1e-17 counts as not forming, with no warning.

Mixtures that tie exactly are all listed, in the order of your table, and any blend of them ties too.
A range where a brittle mixture ties with one that isn't brittle is called uncertain, and not free.

`--stability` adds a verdict on each phase.

    $ tmp/settle examples/springs.csv Fe=60 Ni=40 --stability
    Alloy: Fe 60%, Ni 40%. All proportions are by atoms.
    Left out: 7 phases with Cr or Ti.

    Lowest energy: -0.056 per atom
      Fe 20% + FeNi 80%

    Each phase, at its own composition:
      Fe: stable
      Ni: stable
      FeNi: stable
      FeNi3: stable
      Fe3Ni: unstable, 0.015 per atom above
          Fe 50% + FeNi 50%

The command exits with 1 if no mixture has the starting alloy's composition, 2 for a bad table or argument,
and 3 if the output couldn't be written.

## The table
The table is a CSV file like [examples/springs.csv](examples/springs.csv), whose numbers are only illustrative:

    phase,energy_per_atom,brittle,Fe,Ni,Cr,Ti
    Fe,0,no,1,,,
    FeNi3,-0.09,no,1,3,,
    Fe2Ti,-0.29,yes,2,,,1

- **A table has no comments.** To leave a phase out, delete its row. A name that begins with `#`, once the
  spaces around it are dropped, is refused, even if your alloy would leave that phase out. Any other mark is
  just part of a name, so `fcc#2` is fine, and `//Ni3Ti` still counts as a phase.
- The energy can be in any unit. If it's for the formula as you wrote it, such as the four atoms of
  FeNi3, call the column `energy_per_formula`.
- `brittle` is `yes`, `no`, or blank for no.
- Every other column is an element. A row's amounts are a ratio of atoms, and a blank is 0.
- An element's name has the form of a chemical symbol: one capital from A to Z, and then at most one
  small letter from a to z. It needn't be a real one, so `A` and `Xx` are fine. A table with any other
  column, such as `hardness`, `HV` or `fe`, is refused, even if that column is blank.
- **A column such as `T` or `Tc` is still taken as an element.** Unless you name it in the alloy or
  add it, each phase with an amount there is left out, even a brittle one. The report's "Left out"
  line shows that.
- **A file that's cut short is accepted if what's left is valid.** That goes for the masses too. A missing
  row can hide a brittle phase, and a mass that has lost its last digits moves the limits.
- Write numbers as `-0.09`, `1.5e-3` or `2/3`. They're taken exactly, so `0.333` isn't `1/3`.

## Working by weight
`--by-weight` takes a CSV file of atomic masses, like [examples/masses.csv](examples/masses.csv). It has
the columns `element` and `mass`, and any others are ignored. Each element that you name or add needs a
mass. Your amounts and every proportion are then by weight. The table's rows are still ratios of atoms,
and every energy is still per atom.

`--melt` gives the starting alloy's total weight, in any unit, and adds what to weigh out. **Each weight
to add is counted from the starting melt,** and not from the line before.

    $ tmp/settle examples/springs.csv Fe=bal Ni=40 --add Ti --by-weight examples/masses.csv --melt 250
    Alloy: Fe 60%, Ni 40%, Ti 0%. All proportions are by weight.
    By atoms: Fe 58693/95923 (~61.19%), Ni 37230/95923 (~38.81%), Ti 0%.
    Left out: 3 phases with Cr.

    Lowest energy: -26061/479615 (~-0.05434) per atom
      Fe 64389/293465 (~21.94%) + FeNi 229076/293465 (~78.06%)
    ...
    Free of brittle phases:
      0% <= Ti <= 95734/976129 (~9.808%)
      Ti = 100% exactly

    To weigh out, for a melt of 250:
      Fe 150, Ni 100, Ti 0
      To reach Ti 95734/976129 (~9.808%), add 4786700/176079 (~27.18)
      To reach Ti 3997516771/14923218721 (~26.79%), add 19987583855/218514039 (~91.47)
      To reach Ti 6373634651/17299336601 (~36.84%), add 31868173255/218514039 (~145.84)

A number with `~` is rounded to the nearest, so it can lie just outside a free range, as 9.808% does here.
**Weighing out a rounded weight to add can form a brittle phase.** For a melt of 200, the free range ends at
`add 3829360/176079 (~21.75)`, and adding 21.75 forms about 0.003% of Fe2Ti. Round such a weight down
yourself, since `--decimals` gives no weights.

## Limits for a specification
With `--add`, `--decimals N` also gives the free ranges as plain limits that you can copy. N is one digit
from 0 to 6. They're by atoms or by weight, like the rest of the report. Uncertain ranges aren't given.

    $ tmp/settle examples/springs.csv Fe=bal Ni=40 --add Ti --by-weight examples/masses.csv --decimals 2
    ...
    Free of brittle phases:
      0% <= Ti <= 95734/976129 (~9.808%)
      Ti = 100% exactly

    Free of brittle phases, to 2 decimals:
      Ti 0.00% to 9.80%
      Ti 100.00% only
      Only while Fe : Ni is 3 : 2 by weight.

**Everything from one limit to the other is free of brittle phases,** while the other elements keep their
ratio.
- The last line gives that ratio exactly, in the smallest whole numbers. It allows no tolerance:
  `Fe=bal Ni=36 Ti=9.8` forms brittle Fe2Ti. There's no such line for just one other element.
- Each end is rounded to the nearest, with a half going up, unless the line would then allow a composition
  that's brittle, uncertain or can't be made. That limit goes inward instead. Here it's 9.80%, since brittle
  Fe2Ti forms at 9.81%.
- A range that's too narrow for any such limits has no line. That can be a single share such as 1/3,
  or a range that needs more decimals. If there's no line at all, the section says `nowhere`.
- A limit can be just below your starting share, if the alloy is free there too. To find that out, the
  addition is followed again from that limit, which can double the time.

## How long it takes
A table of 2,000 phases takes about 20 seconds with `--add` and `--stability`. These cases are far slower.
- **`--add` is slow on a finely stepped solid solution.** With two elements, it took 7 seconds in steps of
  0.1%, and 10 minutes in steps of 0.01%. With four in steps of 1%, it hadn't finished after 15 minutes.
- **Large ties are slow,** since each mixture is listed. If dozens of four-element phases all have the same
  energy, the report can take minutes and a gigabyte of memory or more. A thousand such phases can take half
  a minute for just a thousand ties. Coarsely rounded energies can make such a tie.
- **The order of the rows can slow a tie,** though the place of the pure elements doesn't. The known case is
  a large tie whose outermost phases are compounds, because the pure elements are missing or higher in
  energy. With two series of 50 phases, that took 25 times as long with those compounds last, so put them first.

## How far to trust it
The proofs cover the calculation, and assume that the arithmetic of Stet's `big` library is right.

**These are checked on every run, by checks that are proved sufficient.** If one failed, the program would
stop without printing a report.
- Each mixture holds exactly the alloy's amount of each element, with no negative amount of a phase, and no
  mixture has a lower energy. If it finds no mixture, there's none.
- An addition runs from your alloy to the pure element, with no gap and no point missed. Throughout a range,
  each listed set of phases can form. Whatever forms has all of one set, and no phase that's in none.

**These are proved of every run that passes those checks.**
- Every tie is found, apart from blends of other ties.
- A phase is called unstable only with a lower mixture of its composition, and stable only if there's none.
  What it's said to tie with has another phase, and exactly its composition and energy.
- A phase is said to appear or vanish just where it starts or stops being able to form.
- The free ranges hold just the shares where something forms and nothing brittle can. The uncertain ones
  hold just those where the alloy can settle both with a brittle phase and without one.
- Converting your amounts to atoms, and mixtures, points and ranges to weights, keeps their compositions
  exactly. The weights to weigh out make exactly your melt, and each exact weight to add reaches its share.
- Everything from one limit to the other is free, at exactly the ratio that's worked out for the last line.
  The lower limit is never above the upper, each is within one last digit of its exact end, and they give
  up no percentage of the range that has N decimals. Both are the nearest if a free range that was found
  holds them both.

**The rest is only tested,** mostly by comparing whole reports with those of a model that tries every set of
phases. Its tables have up to 22 rows and six elements, with counts of up to 10 and many ties, by atoms and by
weight. Larger tables, longer numbers and speed have a few tests of their own.
- The program finishes, and its checks pass.
- It reads your files and alloy rightly, works out a balance, gives each element its own mass and leaves out
  the right phases. Of that, it's proved only that each element's column has passed the test of a symbol's
  form, and not that the test is right. That no name begins with `#` is checked as each row is read.
- It lists no tie twice, no blend and no point where nothing changes, and its lists are in order.
- It gives each line of limits, ratio and weight to add just when it should, and such a weight is above 0.
  A limit is the nearest whenever it can be, and the ratio's numbers are the smallest.
- It writes the report rightly. That includes working out proportions by atoms and energies per atom,
  converting every proportion by weight, and each name, sign and digit. `--by-weight` and `--decimals`
  change nothing else in it.

## Working on it
[NOTES.md](NOTES.md) has the rules that a change must keep. Check one with `stet prove --thorough`, and then
`stet test --thorough --scripts`.
- [src/main.stet](src/main.stet) shows the whole calculation, from the request to the report.
- `stet prove --list-claims -v` lists the claims. Begin with `settles_into` in
  [src/equilibrium.stet](src/equilibrium.stet), whose words are defined in [src/recipe.stet](src/recipe.stet)
  and [src/ties.stet](src/ties.stet). The longer proofs are in src/proofs/.
- Each module's tests are beside it. Those in src/command/ run the whole command, and the scripts in test/
  run the built program. The slow model is in src/model.tests and src/model_report.tests.
