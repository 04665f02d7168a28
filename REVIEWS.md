# Reviews

## 2027-01-07, of 4391154
A ⏎ is a line break. Rates are in dollars a day, and the numbered rules are those of NOTES.md.

**What I tried,** from callers that aren't committed:
- About 450 recaps by hand, on noes and defaults, second sums, each end's terms, odd figures and ordinary prose. Eight more records had skipped fields, defaults, ranges and euros.
- 150,000 jumbled recaps, for no end and for each, with defaults and without. None panicked, set both SHINC and SHEX, halved wrongly or left an unknown word unlisted. Lower case, CR LF and swapping the ends' names changed nothing that they shouldn't.
- About 1,300 patterns, each repeated to 200 KB. None took over 0.2 s.

### Bugs, worst first
1. **`NOT ALLOWED` at the end of a sentence cancels the term that starts the next line.**
   - `LAYTIME 72 HRS SHINC⏎TRANSHIPMENT NOT ALLOWED.⏎DEM USD 12,000` should give demurrage 12,000. It gives none, and the demo fails with "demurrage: the recap doesn't state it".
   - With defaults, the record fills wrongly. If SHEX is true by default, `LAYTIME 72 HRS⏎TRANSHIPMENT NOT ALLOWED.⏎SHINC` gives SHEX and no SHINC. If half despatch is, `DEM USD 12,000⏎TRANSHIPMENT NOT ALLOWED.⏎FREE DESPATCH` gives despatch 6,000, where it should be 0.
   - The sentence is whole, and isn't about those terms. README.md lets only a `NOT` that itself ends a line reach the next. The lost words are listed as unrecognised, as in `NOT ALLOWED.⏎DEM`.
2. **Discharging gets rates that are for loading alone, with nothing in any list.**
   - Read for discharging, `DEM/DESP USD 12,000 / USD 6,000 AT LOADPORT` should give no rates, as it does with no blanks around the second slash. At the least, the 6,000 is in a clause that names only loading (rule 14). It gives demurrage 12,000 and despatch 6,000.
   - With `⏎DEM/DESP USD 10,000 / USD 5,000 AT DISPORT` after it, discharging should have 10,000 and 5,000. It has 12,000 and 6,000, and each end has two conflicts.
3. **Loading's despatch becomes discharging's demurrage.** `LOAD DEM/DESP USD 12,000/USD 6,000 DISCH DEM/DESP USD 10,000/USD 5,000` should give loading 12,000 and 6,000, and discharging 10,000 and 5,000, as it does without the second `USD` of each pair. Loading gets no despatch, and discharging gets demurrage 6,000 and despatch 10,000, with no conflict. `DESP`, `USD` and `5,000` are listed. README.md's cut "at the last slash" allows this, but rule 14 doesn't.
4. **A plain no sets the flag that it denies.** `LAYTIME SHALL NOT BE REVERSIBLE` and `LAYTIME 72 HRS, REVERSIBLE NOT ALLOWED` both set reversible. They say the opposite, so it should be false or unset, as it is for `NOT TO BE REVERSIBLE`. The `NOT` is listed, without its term.
5. **A mark after a denied abbreviation gives it its default back.** If WIBON is true by default, `LAYTIME 72 HRS, NO WIBON!` should give false, as `NO WIBON` does (rule 17). It gives true, and lists `NO WIBON!`. The same goes for `?`, `…` and `NO WIBON+WIPON`.
6. **`NOT` denies only the first of the abbreviations that are run together.** `LAYTIME 72 HRS NOT SHEXUU` sets UU, and `DEM USD 500 NO DHDWTS` sets WTS. Neither should be set: `SHEXUU: NO` sets nothing, and README.md says that it reads as if `NOT` came first. The list has part of a word, `NOT SHEX`.

### For the owner to decide
These follow README.md or NOTES.md, but could hurt a user. I saw each one.

**Defaults**
- With half despatch by default, `DEM USD 12,000⏎DESPATCH: NO` gives despatch 6,000, where `NO DESPATCH` gives 0. `DESP ABT USD 100` and `DESP SAME AS DEM` also give half. The words are listed. Should a despatch heading that isn't understood keep the default out?
- With a default demurrage and half despatch by default, an empty recap gives half that demurrage. But `DHD` alone, which only repeats the house term, is the error `:no_demurrage`.
- With half despatch by default, a default despatch of 100 and no demurrage, the record has half despatch true beside a despatch of 100.
- `LOAD 2 DAYS, NOT SHEX⏎DISCH 3 DAYS` takes SHEX's default from discharging too, though the SHEX of `LOAD 2 DAYS, SHEX` is loading's alone.
- With a default laytime of 72 hours, `LAYTIME 96 HRS SHINC` gives an end 72. The 96 is a total, so it's only listed as unasked.
- `SUNDAYS TO COUNT` leaves SHEX true, and `IN BERTH OR NOT (WIBON)` turns WIBON off.

**One end gets the other's terms**
- Discharging still gets loading's 28,000 if another slash comes first, as in `DEM L/D USD 28,000 PD/PR / USD 25,000 PD/PR`, with `PER DAY/PRO RATA`, or in `USD 28,000/- / USD 25,000/-`. So it does in `DEM L/D USD 28,000 / DISCH USD 25,000`, and loading gets 25,000 in `L/D USD 28,000 / USD 25,000 DEM`. The other sum is listed.
- `DEM L/D USD 28,000 / USD 25,000 DESP WTS` gives both ends demurrage 28,000 and despatch 25,000, with nothing listed.
- `LOAD: DEM USD 500 / DESP USD 250⏎DISCH: DEM USD 400 / DESP USD 200` gives discharging despatch 250, and `LOADING:⏎72 HRS SHINC⏎DISCHARGING:⏎48 HRS SHEX` gives it SHINC. Each shows as a conflict.
- `L/D 8000 MT SHINC / CQD` gives discharging loading's rate, and a laytime from it. `CQD` is listed.
- `DEM USD 12,000 PDPR PAYABLE 30 DAYS AFTER DISCHARGE` gives loading no demurrage, and lists it as unasked.

**Other words become terms**
- `LOAD 12 HRS TT` is a laytime of 12 hours. `LOADPORT: 5 DAYS NOTICE` is one of five days, and is kept in a conflict over the cargo rate's.
- `4 HD GRABS` is half despatch, and is kept in a conflict over a stated `DESP USD 5,000`.
- `3 DAYS, 12 HRS SHINC` is 12 hours, with `3` and `DAYS` listed.
- `REVERSIBLE - NO` and `REVERSIBLE: N` set reversible. `DEM $500 MXN` and `DEM USD 500 A WEEK` are 500 dollars a day. The odd words are listed.
- Nothing is unrecognised when `LOAD 8000 WWD` gives 8,000 days, or `(12) WWD SHEX` gives 12.
