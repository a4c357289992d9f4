# Reviews

## 2027-01-08, a second review, at 1fb8407
**One bug found, in speed. No wrong answer found.**

### Bug: the place of the pure elements' rows can still turn seconds into minutes
The table has the four pure elements and two series of phases, each in even steps between two compositions.
Every energy is 0, and the alloy has the composition of the second series' middle phase.

    n=200
    head='phase,energy_per_atom,brittle,A,B,C,D'
    pure='A,0,no,1,,, B,0,no,,1,, C,0,no,,,1, D,0,no,,,,1'
    P=$(for i in $(seq 0 $n); do echo P$i,0,no,$((3*n-2*i)),$((2*n-2*i)),$((2*n-i)),$n; done)
    Q=$(for i in $(seq 0 $n); do echo Q$i,0,no,$((n-i)),$n,$((3*i)),$((2*n+i)); done)
    printf '%s\n' $head $pure $P $Q > tmp/first.csv
    printf '%s\n' $head $P $Q $pure > tmp/last.csv
    time tmp/main tmp/first.csv A=1 B=2 C=3 D=5 > tmp/first.out
    time tmp/main tmp/last.csv A=1 B=2 C=3 D=5 > tmp/last.out

**What's right:** both take about as long. NOTES.md says "Wherever the pure elements' rows are, an answer is
about as fast as with them first", as the owner asked in the ticket of 79c19ed. README.md says that it "makes
little difference".

**What it did:** both list the same mixtures, but with the pure elements last it's up to 220 times as slow.

| n | Phases | Ties | Pure elements first | Pure elements last |
|-|-|-|-|-|
| 100 | 206 | 7,753 | 0.5 s | 23 s, and 41 s on a second run |
| 200 | 406 | 30,503 | 1.6 s | 356 s |

It isn't just this table. Fifteen random ones with two or three such series, and about 125 rows, were at
least 15 times as slow.

### What else I tried
- About 1,150 tables of tied phases in all, timed with the pure elements first and last. Besides series, they
  had boxes, faces, clusters and repeated compositions. The worst box that I timed again was 5 times as slow.
- 600 tables of about 30 to 250 rows and 3 to 5 elements, half of them by weight. Shuffling the columns and
  giving scaled formulas with `energy_per_formula` changed no answer. Shuffling the rows and shifting each
  element's zero of energy changed only the order and the lowest energy.
- Feeding those reports back in, if they had up to four elements. Each of 5,450 points gave the same mixtures
  as an alloy of its own, and no limit was brittle. The printed proportions at each point made exactly the
  alloy, each weight to add reached its share, and each `~` was the nearest.
- Options among the amounts, `--add=Ti`, `--`, odd file names, a folder, a closed output, and spreadsheet
  exports with UTF-16, semicolons, a trailing comma or a typographic minus. Each was read rightly or refused.

### For the owner to decide
These follow the rules as they're written, but could hurt a user. The first three use the files in examples/.

1. **A row that's commented out still counts.** Put `#` before Ni3Ti in springs.csv, and it's read as a phase
   called `#Ni3Ti`. `Fe=60 Ni=40 --add Ti --decimals 2` still says `Ti 0.00% to 11.76%`, where with that row
   deleted it says `Ti 0.00% only`. Should a name that begins with `#` be refused?
2. **The rounded weight to add can make a brittle alloy.** By weight, `Fe=bal Ni=40 --add Ti --melt 200` says
   to add `~21.75` to reach the end of the free range. `Fe=120 Ni=80 Ti=21.75` has 0.003% of Fe2Ti. README.md
   warns of `~`, but there's no safe weight even with `--decimals`. Should it give one for each limit?
3. **A near tie gives no warning.** With sigma's energy at 0, `Fe=1 --add Cr` calls `0% < Cr < 100%` uncertain.
   At `1e-17`, which a spreadsheet's subtraction can leave, it's all free. Should a free range say how close a
   brittle phase comes to forming?
4. **A finely stepped solid solution takes minutes.** Take the energy 0.1 × Σ x ln x, to full precision. For Fe
   and Ni, `Fe=1 --add Ni` takes 7 s in steps of 0.1%, and 10 minutes in steps of 0.01% (10,001 rows). For four
   elements in steps of 1% (176,851 rows), `Fe=bal Ni=42 Cr=5.3 Ti=2.54` takes 2 s, but with `--add Ti` I
   stopped it after 15 minutes. I didn't count that as a bug, since the spec's phases are distinct solids and
   README.md gives 20 s for 2,000 of them. Do you need such tables?

## 2027-01-08, at fb32a58
**No bug found.**

### What I tried
- About 16,000 random tables, against a separate exact solver that tries every set of phases and works
  directly in weights. Every report and exit code matched. They had 2 to 5 elements and up to 12 rows, with
  ties, missing pure elements and compositions a millionth apart. Each ran with `--add`, `--stability` and
  `--decimals` from 0 to 6, and half with `--by-weight` and `--melt`.
- Odd files and arguments: byte-order marks, CR and CR LF, stray quotes, Greek names, bad UTF-8, a repeated
  header, the two files swapped, pipes, a link, a full disk, bad options and 28 odd numbers. Each was read
  rightly or refused.
- Large tables with every option: about 2,000 phases in 2 to 5 elements took 10 to 36 s, and 150,000 rows
  with 80 elements took 16 s. Numbers of 4,990 digits and a table with each composition twice ran too.

### For the owner to decide
These follow the rules as they're written, but could hurt a user. The first three use the files in examples/.

1. **A column such as `Tc` can hide a brittle phase, even from the limits.** Give springs.csv a column `Tc`
   for the Curie temperature, with 280 for Fe2Ti and the rest blank. `Fe=60 Ni=40 --add Ti --decimals 2`
   then says `Ti 0.00% to 100.00%`, where it said `0.00% to 11.76%`. The only sign is
   `Left out: 4 phases with Cr or Tc.` at the top. Should brittle phases that are left out be named?
2. **The limits allow no tolerance in the other elements.** By weight, `Fe=bal Ni=40 --add Ti --decimals 2`
   says `Ti 0.00% to 9.80%`. At that limit Ni has been diluted to 36.08%. If the foundry delivers
   `Fe=bal Ni=36 Ti=9.8`, brittle Fe2Ti forms. Should the section that's copied state the ratio?
3. **A file that's cut short is accepted if what's left is a valid table.** With just the first 11 lines of
   springs.csv, the command in 1 says `Ti 0.00% to 100.00%`. Masses that end at `Ti,4`, in place of
   `Ti,47.867`, make the limit in 2 `0.90%`. Should the report give the count of phases and the masses it used?
4. **Rounded energies can make a huge tie.** Take the 1,771 compositions of Fe, Ni, Cr and Ti in steps of 5%,
   with the energy 0.1 × Σ x ln x, and run `Fe=bal Ni=42 Cr=5.3 Ti=2.54 --add Ti`. With energies rounded to
   three decimals it takes 2 s. With two, it had printed nothing when I stopped it after 9 minutes, and one
   alloy on its way has over 220,000 ties. Likewise, the 35 compositions in steps of 25%, all with energy 0,
   take 79 s and print 145 MB, and the 56 in steps of 20% hadn't finished in 9 minutes. The spec asks for
   every tie. Should there be a warning, or a way to get just the free ranges?
