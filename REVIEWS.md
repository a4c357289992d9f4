# Reviews

## 2027-01-08, at fb32a58
**No bug found.**

### What I tried
- About 16,000 random tables, against a separate exact solver that tries every set of phases and works
  directly in weights. Every report and exit code matched. They had 2 to 5 elements and up to 12 rows, with
  ties, missing pure elements and compositions a millionth apart. Each ran with `--add`, `--stability` and
  `--decimals` from 0 to 6, and half with `--by-weight` and `--melt`.
- Odd files and arguments: byte-order marks, CR and CR LF, stray quotes, Greek names, bad UTF-8, a repeated
  header, the two files swapped, pipes, a link, a full disk, bad options and 28 odd numbers. Each was read
  rightly or refused.
- Large tables with every option: about 2,000 phases in 2 to 5 elements took 10 to 36 s, and 150,000 rows
  with 80 elements took 16 s. Numbers of 4,990 digits and a table with each composition twice ran too.

### For the owner to decide
These follow the rules as they're written, but could hurt a user. The first three use the files in examples/.

1. **A column such as `Tc` can hide a brittle phase, even from the limits.** Give springs.csv a column `Tc`
   for the Curie temperature, with 280 for Fe2Ti and the rest blank. `Fe=60 Ni=40 --add Ti --decimals 2`
   then says `Ti 0.00% to 100.00%`, where it said `0.00% to 11.76%`. The only sign is
   `Left out: 4 phases with Cr or Tc.` at the top. Should brittle phases that are left out be named?
2. **The limits allow no tolerance in the other elements.** By weight, `Fe=bal Ni=40 --add Ti --decimals 2`
   says `Ti 0.00% to 9.80%`. At that limit Ni has been diluted to 36.08%. If the foundry delivers
   `Fe=bal Ni=36 Ti=9.8`, brittle Fe2Ti forms. Should the section that's copied state the ratio?
3. **A file that's cut short is accepted if what's left is a valid table.** With just the first 11 lines of
   springs.csv, the command in 1 says `Ti 0.00% to 100.00%`. Masses that end at `Ti,4`, in place of
   `Ti,47.867`, make the limit in 2 `0.90%`. Should the report give the count of phases and the masses it used?
4. **Rounded energies can make a huge tie.** Take the 1,771 compositions of Fe, Ni, Cr and Ti in steps of 5%,
   with the energy 0.1 × Σ x ln x, and run `Fe=bal Ni=42 Cr=5.3 Ti=2.54 --add Ti`. With energies rounded to
   three decimals it takes 2 s. With two, it had printed nothing when I stopped it after 9 minutes, and one
   alloy on its way has over 220,000 ties. Likewise, the 35 compositions in steps of 25%, all with energy 0,
   take 79 s and print 145 MB, and the 56 in steps of 20% hadn't finished in 9 minutes. The spec asks for
   every tie. Should there be a warning, or a way to get just the free ranges?
