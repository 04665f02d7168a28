# Reviews

## 2027-01-07, of 4391154
A ⏎ is a line break. Rates are in dollars a day, and the numbered rules are those of NOTES.md.

**What I tried,** from callers that aren't committed:
- About 450 recaps by hand, on noes and defaults, second sums, each end's terms, odd figures and ordinary prose. Eight more records had skipped fields, defaults, ranges and euros.
- 150,000 jumbled recaps, for no end and for each, with defaults and without. None panicked, set both SHINC and SHEX, halved wrongly or left an unknown word unlisted. Lower case, CR LF and swapping the ends' names changed nothing that they shouldn't.
- About 1,300 patterns, each repeated to 200 KB. None took over 0.2 s.

### Bugs, worst first
1. **`NOT ALLOWED` at the end of a sentence cancels the term that starts the next line.**
   - `LAYTIME 72 HRS SHINC⏎TRANSHIPMENT NOT ALLOWED.⏎DEM USD 12,000` should give demurrage 12,000. It gives none, and the demo fails with "demurrage: the recap doesn't state it".
   - With defaults, the record fills wrongly. If SHEX is true by default, `LAYTIME 72 HRS⏎TRANSHIPMENT NOT ALLOWED.⏎SHINC` gives SHEX and no SHINC. If half despatch is, `DEM USD 12,000⏎TRANSHIPMENT NOT ALLOWED.⏎FREE DESPATCH` gives despatch 6,000, where it should be 0.
   - The sentence is whole, and isn't about those terms. README.md lets only a `NOT` that itself ends a line reach the next. The lost words are listed as unrecognised, as in `NOT ALLOWED.⏎DEM`.
2. **Discharging gets rates that are for loading alone, with nothing in any list.**
   - Read for discharging, `DEM/DESP USD 12,000 / USD 6,000 AT LOADPORT` should give no rates, as it does with no blanks around the second slash. At the least, the 6,000 is in a clause that names only loading (rule 14). It gives demurrage 12,000 and despatch 6,000.
   - With `⏎DEM/DESP USD 10,000 / USD 5,000 AT DISPORT` after it, discharging should have 10,000 and 5,000. It has 12,000 and 6,000, and each end has two conflicts.
3. **Loading's despatch becomes discharging's demurrage.** `LOAD DEM/DESP USD 12,000/USD 6,000 DISCH DEM/DESP USD 10,000/USD 5,000` should give loading 12,000 and 6,000, and discharging 10,000 and 5,000, as it does without the second `USD` of each pair. Loading gets no despatch, and discharging gets demurrage 6,000 and despatch 10,000, with no conflict. `DESP`, `USD` and `5,000` are listed. README.md's cut "at the last slash" allows this, but rule 14 doesn't.
4. **A plain no sets the flag that it denies.** `LAYTIME SHALL NOT BE REVERSIBLE` and `LAYTIME 72 HRS, REVERSIBLE NOT ALLOWED` both set reversible. They say the opposite, so it should be false or unset, as it is for `NOT TO BE REVERSIBLE`. The `NOT` is listed, without its term.
5. **A mark after a denied abbreviation gives it its default back.** If WIBON is true by default, `LAYTIME 72 HRS, NO WIBON!` should give false, as `NO WIBON` does (rule 17). It gives true, and lists `NO WIBON!`. The same goes for `?`, `…` and `NO WIBON+WIPON`.
6. **`NOT` denies only the first of the abbreviations that are run together.** `LAYTIME 72 HRS NOT SHEXUU` sets UU, and `DEM USD 500 NO DHDWTS` sets WTS. Neither should be set: `SHEXUU: NO` sets nothing, and README.md says that it reads as if `NOT` came first. The list has part of a word, `NOT SHEX`.

### For the owner to decide
These follow README.md or NOTES.md, but could hurt a user. I saw each one.

**Defaults**
- With half despatch by default, `DEM USD 12,000⏎DESPATCH: NO` gives despatch 6,000, where `NO DESPATCH` gives 0. `DESP ABT USD 100` and `DESP SAME AS DEM` also give half. The words are listed. Should a despatch heading that isn't understood keep the default out?
- With a default demurrage and half despatch by default, an empty recap gives half that demurrage. But `DHD` alone, which only repeats the house term, is the error `:no_demurrage`.
- With half despatch by default, a default despatch of 100 and no demurrage, the record has half despatch true beside a despatch of 100.
- `LOAD 2 DAYS, NOT SHEX⏎DISCH 3 DAYS` takes SHEX's default from discharging too, though the SHEX of `LOAD 2 DAYS, SHEX` is loading's alone.
- With a default laytime of 72 hours, `LAYTIME 96 HRS SHINC` gives an end 72. The 96 is a total, so it's only listed as unasked.
- `SUNDAYS TO COUNT` leaves SHEX true, and `IN BERTH OR NOT (WIBON)` turns WIBON off.

**One end gets the other's terms**
- Discharging still gets loading's 28,000 if another slash comes first, as in `DEM L/D USD 28,000 PD/PR / USD 25,000 PD/PR`, with `PER DAY/PRO RATA`, or in `USD 28,000/- / USD 25,000/-`. So it does in `DEM L/D USD 28,000 / DISCH USD 25,000`, and loading gets 25,000 in `L/D USD 28,000 / USD 25,000 DEM`. The other sum is listed.
- `DEM L/D USD 28,000 / USD 25,000 DESP WTS` gives both ends demurrage 28,000 and despatch 25,000, with nothing listed.
- `LOAD: DEM USD 500 / DESP USD 250⏎DISCH: DEM USD 400 / DESP USD 200` gives discharging despatch 250, and `LOADING:⏎72 HRS SHINC⏎DISCHARGING:⏎48 HRS SHEX` gives it SHINC. Each shows as a conflict.
- `L/D 8000 MT SHINC / CQD` gives discharging loading's rate, and a laytime from it. `CQD` is listed.
- `DEM USD 12,000 PDPR PAYABLE 30 DAYS AFTER DISCHARGE` gives loading no demurrage, and lists it as unasked.

**Other words become terms**
- `LOAD 12 HRS TT` is a laytime of 12 hours. `LOADPORT: 5 DAYS NOTICE` is one of five days, and is kept in a conflict over the cargo rate's.
- `4 HD GRABS` is half despatch, and is kept in a conflict over a stated `DESP USD 5,000`.
- `3 DAYS, 12 HRS SHINC` is 12 hours, with `3` and `DAYS` listed.
- `REVERSIBLE - NO` and `REVERSIBLE: N` set reversible. `DEM $500 MXN` and `DEM USD 500 A WEEK` are 500 dollars a day. The odd words are listed.
- Nothing is unrecognised when `LOAD 8000 WWD` gives 8,000 days, or `(12) WWD SHEX` gives 12.

## 2027-01-07, a second review, of 6375961
The code is the same as above, so those six bugs stand, and aren't repeated. I didn't go through what README.md calls proved.

**What I tried,** from callers that aren't committed:
- About 10,000 pairs of lines, for no end and for each, to see whether a line of freight, commission or prose changes the term above or below it. That found bugs 1 and 6.
- 33 clauses with a line break at each blank in turn, and 43 short recaps given twice over.
- About 500 recaps by hand, on fractions, ranges, names after amounts, tables, quoted mail and odd characters.
- 27 records, with nested and distinct ranges, rules on the record, skipped fields, abbreviations of their own and each integer's limit. None broke a range that it declared.
- 1,560 recaps of 200 KB, each with one pattern repeated and then another. None panicked or took over 0.2 s.

### Bugs, worst first
1. **A `DEM`, `DESP` or `LAYTIME` that ends another sentence takes the next one's amount,** even past a full stop, and even if that amount has its own heading.
   - `LAYTIME 72 HRS⏎ONCE ON DEMURRAGE ALWAYS ON DEMURRAGE.⏎USD 6,000 DESP⏎USD 12,000 DEM` should give demurrage 12,000 and despatch 6,000 (rule 2). It swaps them, with no conflict, and the demo exits with 0. Neither sum is listed.
   - `3.75% ADDCOM ON FRT/DEM⏎72 HRS SHINC⏎DEM USD 12,000` should give 72 hours and 12,000. It's refused: `"DEM⏎72 HRS"` "isn't in a unit or currency that the field can take".
   - `SHIFTING NOT TO COUNT AS LAYTIME.⏎12 HRS TT⏎LAYTIME 72 HRS` should give 72 hours. It gives 12, in a conflict.
   - `ONCE ON DEMURRAGE ALWAYS ON DEMURRAGE. DESPATCH USD 6,000 PDPR` should give despatch 6,000. It gives demurrage 6,000 and no despatch.
   - A heading that already has its sum does it too. `USD 12,000 / USD 6,000 DEM/DESP⏎USD 450,000 FREIGHT` should give 12,000 and 6,000, as its first line does alone. It gives demurrage 6,000 and despatch 450,000, with no conflict.
2. **Two and a half days become one day for loading and two for discharging.** `LAYTIME L/D 2 1/2 DAYS SHINC` gives loading 24 hours and discharging 48, and so does `LAYTIME LOAD/DISCH: 3 1/2 WWD SHEX`. Nothing is unrecognised, and nothing conflicts. It's one time for both ends, so it should be neither's laytime, or else an error, as `LAYTIME 2 1/2 DAYS` is for no end.
3. **Discharging's demurrage becomes its despatch.** `DEM LOAD USD 28,000 / DISCH USD 25,000 DESP LOAD USD 14,000 / DISCH USD 12,500` should give loading 28,000 and 14,000, and discharging 25,000 and 12,500, as it does with a comma before `DESP`. Discharging gets despatch 25,000 and no demurrage, and loading gets no despatch, with no conflict. The last two sums are listed. README.md's cut "before the second name" allows this, but rule 2 doesn't.
4. **A rate per hatch is taken as the ship's if its line wraps.** `CARGO 50,000 MT⏎LOAD 1,000 MT⏎PER HATCH PER DAY` should be an error, as it is on one line: the ticket says so, and NOTES.md lets a rate's `PER` be on the next line. It gives 1,000 tonnes a day and 1,200 hours. The hour is lost too in `LOAD 100 MT PER⏎HOOK PER HOUR`, which gives 100 tonnes a day. The words from `PER` on are listed.
5. **A year or a reference takes the rate's currency, and becomes the rate.** `DEM FOR 2027: USD 15,000 PDPR` gives demurrage 2,027, and `DEMURRAGE (20): USD 15,000 PDPR` gives 20. Each should be 15,000, or an error, as `DEM 2027: 15,000 PDPR` is. `15,000` and `PDPR` are listed.
6. **Freight on the next line makes a false conflict.** `72 HRS LAYTIME⏎USD 21 PMT FIOST` has a conflict over laytime with `LAYTIME⏎USD 21`, so the demo exits with 1. `USD 12,000 DEM⏎USD 21.50 PER MT FREIGHT` has one over demurrage. There should be none (rule 5): NOTES.md says that a second amount that measures something else isn't the heading's.
7. **A range with a K on each figure is read as one of its ends.** `LOAD 8K TO 10K MT SHINC` and `LOAD 8K-10K MT SHINC` give 10,000 tonnes a day, and a laytime from it. `DEM USD 12K - 15K` gives 12,000. Each should be an error by NOTES.md, as `LOAD 8 TO 10K MT SHINC` and `DEM USD 12 - 15K` are. The other figure is listed.

### For the owner to decide
These follow README.md or NOTES.md, or fall between their rules, but could hurt a user. I saw each one.

**With nothing in any list**
- `DEM USD 500⏎AT LOADPORT` gives discharging 500. A wrapped line loses its name.
- `L/D 1/2 DAY` gives loading one day and discharging two, even if half a day was meant.
- `DEM USD 12,000 DESP 0.5` gives despatch 50 cents, and `DEM US$.12000` gives demurrage 12 cents.
- A skipped field is outside the rules. With `is_shex: Bool = true` skipped, `SHINC` gives a record with both SHINC and SHEX.

**With the odd words listed**
- `DEM: USD 12,000 - REVERSIBLE: NO - DESPATCH: USD 6,000` gives reversible and free despatch, since a dash ends no clause. `SHEX: NO SHINC: YES` gives SHEX.
- A rate after `DHD` is dropped if it's faulty, has no currency or is on the next line. So if demurrage has a default and no field asks for the despatch rate, `DHD EUR 12,000`, `DHD 12,000` and `DHD:⏎USD 12,000` each give that default. `EUR 12,000 DHD` is an error.
- A default demurrage also stands after `NO DEM` and `DEM NIL`. Half despatch by default stands after `DEM/DESP USD 12,000/NIL` and `FREE⏎DESPATCH`.
- `12,000 DEM 6,000 DESP` gives demurrage 6,000, and `DEM USD 12 TO 15K` gives 12.
- `8,000 MT/6,000 MT SHINC L/D` gives loading 6,000 tonnes a day, and `CARGO 45,000 - 50,000 MT 10 PCT MOLOO` gives 50,000 tonnes.
- `SHINC BUT NOT AT DISPORT` and `SHINC EXCEPT AT DISPORT` give SHINC to discharging alone.
- Wrapping changes values: `3 DAYS⏎12 HRS SHINC` is 12 hours, `LOAD 500 MT SHINC⏎PER HOUR` is 500 tonnes a day, and `SATURDAYS,⏎SUNDAYS AND HOLIDAYS EXCEPTED` is SHEX.
- In quoted mail, `>` is an unknown word. So `> DEM USD 500⏎> PER HOUR` is 500 a day, and `NON⏎> REVERSIBLE` sets reversible.
- A pasted bullet or an ellipsis joins its word, so `●SHINC` and `SHINC…` leave SHEX at its default of true.
