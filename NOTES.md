# Notes

## Rules that always hold
The Limits in README.md are where the reader is known to fall short of these.

**The record**

1. My record never holds a value outside a range that I declared. I get an error that names the field, and never a clamped number.
2. A number in my record is exactly what the recap says, in the unit that I declared. If it doesn't come out whole in that unit, or measures something else, I get an error that names the field.
3. When despatch is half demurrage, even by default, its rate is exactly half the demurrage rate, rounded down to the cent.
4. SHINC and SHEX never both reach one record, even by default.

**The lists**

5. I'm told of every term that the recap states twice with different values, and of no other. When I read for an end, that leaves out the other end's terms, and a cargo that my bill of lading replaces.
6. I'm told of every abbreviation that wasn't recognised, and of every term that's set aside.

**Words that are no terms**

7. These never put a term in my record or a conflict in my list: another matter's day-counting term, UU or EIU, the ship's FD&D cover, the period of a demurrage or despatch rate, and a clause's number.
8. Between two lines that each have their own heading and amount, neither `ONCE ON DEMURRAGE ALWAYS ON DEMURRAGE.` nor `TRANSHIPMENT NOT ALLOWED.` changes my record or my conflicts. This isn't about a line that ends with a heading alone in its clause, as `USD 500 DEM / DESP` does.

**Laytime**

9. The length of a day never becomes my laytime, and adding `OF 24 HOURS` after a word for a day never changes my record or which terms conflict. The inside of initials that slashes join, such as `P/D/W.W.D.`, has no word for a day.
10. Two times are never added when a bracket opens between them.
11. No part of a number such as `2 1/2` ever becomes my laytime.
12. A laytime that's worked out is within half a minute of cargo divided by rate.

**Noes and defaults**

13. A term that's answered `: NO` or `NOT ALLOWED` never sets its own flag. A flag takes its default only where the recap leaves the matter open, which such an answer doesn't, unless it's another matter's or the other end's. Otherwise the flag is read as it is with no default.
14. A flag's default never changes the unrecognised words, the unasked terms or the conflicts.

**The two ends**

15. A term that's for one end alone never reaches the other end's record or conflicts. Blanks around the slash of a pair of demurrage and despatch rates never change which end gets them.

## Other rules
These are the ones that neither SPEC.md nor README.md gives.

### Words and punctuation
- Case, hyphens and the dots in initials don't matter, and nor do colons and brackets, except where README.md says so. Abbreviations may be run together, as in `DHDWTSBE`.
- The last dot of initials is never a full stop, so `U.S.A. 72 HRS SHINC` reads as `USA 72 HRS SHINC` does. Any other dot after a word is one, so `5 WD. SHEX` gives no laytime. A dash after any dot is a bullet, and no minus sign. A row of dots before a figure is no decimal point, so `DEM....500` is 500.
- Every line break that Unicode has ends a line, and CR LF is one. The blank after a clause's number may be a line break, so `12.` alone on a line is one.
- A term of several words, such as `HALF DESPATCH`, has to be on one line, and doesn't run on past a full stop after `NO`, `FREE`, `HALF`, `50%` or `SATURDAY`. Nor does it after a `DEMURRAGE` or `DESPATCH` that follows an unknown word, a currency, a percentage or a quantity in its clause, as in `UTMOST DESPATCH. FREE PRATIQUE`.
- Linking words such as `AT`, `OF`, `RATE` and `TOTAL` are never reported. Every other word or figure that wasn't used is, each time it appears.

### Headings
- A heading and its amount needn't be on one line, unless the later one is numbered, or README.md's rule on a heading that ends another sentence leaves it alone. For that rule, a heading has an amount if one was read for it earlier in its clause, and both headings have the one in `USD 500 DEM/DESP`. Linking words may come before its colon. Any short spelling, such as `DES.`, counts as `DESP.` does.
- For the same rule, a sum per week or month, or in another currency, doesn't measure something else, so it's taken and refused. After a pair of headings, two sums with a slash between them are one amount. A later amount's own heading is one straight after it that has no amount of its own in that line or sentence. Other terms may come before `LAYTIME`, or before a rate's heading that ends its line or sentence, as in `USD 250 PER DAY PRO RATA DESPATCH`.
- A heading with no amount is listed, unless one of its own terms is read straight after it, as in `LAYTIME REVERSIBLE` or `DESP WTS`. So `DEM` is listed in `DEM SHINC`. `DESP` is listed in `DEM/DESP USD 500`, unless the terms that follow give despatch.
- A heading with an amount on each side states both, which is a conflict if they differ. A second isn't the heading's if a unit of something else is straight after its figure, as in `USD 500 DEM 72 HRS SHINC`.
- After an unrecognised word in the same clause, an amount needs its heading in front, and `BENDS` and `PRO RATA` aren't read. So `TT 12 HRS SHINC` isn't laytime.

### Other matters
- `BENDS` or `PRO RATA` straight after another matter's term is set aside with it, as in `NOR ATDN SHINC BENDS`. An amount after it needs no heading in front, as in `NOR SHINC USD 500 DEM`.
- Punctuation inside a figure or a day-counting term (`SATURDAYS, SUNDAYS AND HOLIDAYS EXCEPTED`) ends no clause. If laytime's heading and amount are in two clauses, it's read from both.
- A percentage before or after `DEM`, or both headings, is a commission, and is listed with them. Beside `DESP` alone it's an error. But 50% straight beside `DESP` is half despatch.

### Noes
- A `NO` that ends its line or sentence negates nothing after it. Linking words may come inside or after a `NOT ALLOWED` that negates nothing, as in `NOT TO BE ALLOWED`. A hyphen after it is a dash. `NOT ALLOWED - 72 HRS SHINC` is one clause, and gives SHINC and no laytime.
- `SHINC: NO` and `SHINC NOT ALLOWED` are each listed as one entry, and an abbreviation of my own and its `NO` as two. Linking words may come before the colon, and any slash or full stop ends the `NO`'s clause. The answer is for all the abbreviations that are run together, as in `SHEXUU: NO`, and `NON-REVERSIBLE: NO` sets nothing. Linking words, a colon or a dot may come before the `NOT`, as in `REVERSIBLE IS NOT ALLOWED` and `DESP. NOT ALLOWED`.

### Figures
- A figure that could be two numbers is an error, as `12,5`, `12 500`, `72-96` and `USD 12.500` are. So is a rate with no currency that's followed by an unrecognised word, which may be its unit. A rate is an error if its figure may go on after a blank, as in `USD 15, 000` and `USD 15 - 20K`, unless the second figure has a unit, a heading or an unrecognised word of its own.
- The K of `DEM/DESP 12/6K` or `12 / 6K` is for both figures. It's for the second alone if the first is a thousand or more, if both are then in the hundreds (`900/0.45K`), or if a period or a currency comes between them. A K on the first alone is never for the second, so `12K/6` is 12,000 and 6.
- Tonnes have to come to whole kilograms, or kilograms a day. They may have a K, which a pair shares as `DEM/DESP` does. They're an error if their figure may be the rest of one before it, as in `8, 500 MT` and `8,000 TO 9,000 MT`, unless that one has a currency, a heading or an unrecognised word of its own.

### Laytime
- Laytime needs a unit, and every kind of day has 24 hours. A time with no heading is laytime only if a day-counting, weather or reversibility term follows it, or it's in running or weather working days or hours.
- A smaller time is added to a laytime after a blank, `AND` or `&`. If it may only describe the laytime, that's an error, as in `5 DAYS AT 8 HRS`, `5 DAYS 8 HRS PER DAY`, `0.5 DAYS 12 HRS` and `3 DAYS 6 HRS NOR`.
- A whole number and a fraction, joined by a blank, a dash, `AND` or `&`, are never read as a time. After `LAYTIME` on their line they're an amount that can't be used, unless they follow a name for both. With a blank beside the slash, only halves, thirds, quarters and eighths count, so `LAYCAN 1-5 / 6 DAYS SHINC` is six days. After a hyphen, the fraction's lower figure is at most 24, so `L/D 36-40/48 HRS` is a pair.
- A line break inside a day's length, or before its `OF`, ends no clause. A full stop before it still does, so the hours in `PWWD. 24 HRS SHINC` are laytime.
- A day's length is the laytime's own if the laytime is in days, and only its heading and its terms come between them, as in `LAYTIME 5 DAYS SHEX WWD OF 8 HRS`. In a later clause, the only word for a day that's still the laytime's is `WWD`.

### Demurrage and despatch
- A rate's period or currency may be in a later clause than its figure, as on the next line. If it's then the record's currency, or `DAILY`, `PD` or `A DAY`, it changes nothing and may start something else, so it's listed as unrecognised. `PER DAY` and `PDPR` aren't. `HOURLY`, `PH` or `AN HOUR` in a later clause is the rate's period only if it starts nothing else. On a line with its own price, as in `HOURLY RATE FOR CRANES USD 50`, it's listed and changes nothing. Before any other unrecognised word or sum, the rate is an error.
- A rate is an error if a unit that would change it stands apart from its figure, with only its heading, its other terms or punctuation between them, as in `USD 500 DEM PER HOUR`, `HOURLY DEM USD 500`, `USD 0.50 PER DAY PER MT` and `500 PDPR (EUR)`. A unit with no `PER` that stands apart after a rate isn't the rate's if it's on a later line, or a sum or an unrecognised word follows it, as in `LUMPSUM FREIGHT`.
- For README.md's rule on unrecognised words before a unit, the rate takes in its heading and the terms that follow it, so `USD 500 DEM DHD NET PER HOUR` is an error. Any word that's listed counts as unrecognised, and a unit straight after `NO`, `NON` or `NOT` doesn't count. `HOURLY NET DEM USD 500` is an error too.
- A kind of day is a rate's period if it's the rate's unit, or if it's `PWWD` or has `PER` and follows the rate, its heading or their other terms, as in `DEM USD 500 PDPR DHD PWWD`. That holds for a sum of money that isn't read too, if its clause names demurrage or despatch, or it starts the next clause. `P/WWD` is a rate's period wherever `PER WWD` is, even straight after the heading.
- In `DEM USD 500 PER DAY OF 24 WORKING HOURS`, the hours are part of the period, and are listed as unrecognised.
- `DESP 0.5 OF DEM` is half despatch. Any other rate with no currency that's followed by `OF` is an error.
- Two linked headings with two rates are a pair, in either order, before the rates or after them. Only `DEM/DESP`, in that order and on one line, is a pair with one rate. A pair's second figure is per something even if unrecognised words come before its `PER` unit. If it has no currency of its own, it's then an error, as in `DEM/DESP USD 12,000 / 6,000 NET PER DAY`. `PER CENT` is a percentage.

### Conflicts and errors
- One value in two forms, such as 3 days and 72 hours, or half despatch and that rate, is no conflict. Amounts that can't be used have no value, so they're compared word by word, in any spelling of a unit or currency. In a dollar record, `EUR 500` conflicts with `EUR 500 PD` and with `500 EUR`.
- A figure that can't be used is an error only if a field asks for its term and it's the statement that's kept. Ranges are tested on that statement too. Any other shows as a conflict or as unasked.
- If several fields are wrong, the error is for the first in the record. Rules on the record itself are tested after all its fields, and one that has two fields' names in it gives a `RuleError`, even if it's a range such as `laytime <= limits.demurrage`.

### Whose a term is
- A name is on one line, with its `PORT` and any name that's joined to it. Inside a clause it's passed over as a linking word is, so `SHINC AT LOADPORT: NO` is an answer. But a `NO` or `NOT` before a name negates nothing after it. Linking words and a clause's number may come before a name that starts a clause. Linking words may also come between a name or `CARGO` and its tonnes.
- A clause is also cut between a name for both ends and a name for one. Day-counting terms, UU or EIU also go with the clause before when a slash with no blank parts them from the other end's amount, as in `LOAD 2 DAYS, SHEX/DISCH 3 DAYS`.
- A pair of rates is in one clause even if its line breaks beside the slash, or its second rate isn't read, as in `DEM/DESP USD 500 NET / USD 250 NET AT LOADPORT`. But `DEM/DESP AT LOADPORT USD 500 / USD 400 AT DISPORT` gives each end a demurrage, since the second name ends its clause and the second sum has its own currency.
- An amount is for its own clause's end, or else for its heading's, so `DEM AT LOADPORT` above `USD 500` is loading's. A heading that's alone in its clause also heads an end's amount in the next. Nothing is read from one end's clause into the other's. An abbreviation of my own is a flag, so it's for its clause's end, and the other end lists it as unasked.
- A `BENDS` that's negated or answered `NO` shares no flags, and makes no cargo rate count.
- The first end's heading covers only the amount that starts the second's clause, if that's of its kind and has no heading of its own. An hourly heading, as in `DEM PER HOUR`, covers nothing.
- A word for another matter also covers the rest of a clause that's cut with no slash, as rule 7 needs. There it keeps a name from heading a time only if it comes before the first end's figures, as in `TT LOAD 6 HRS DISCH 24 HRS`. A time after `CQD` and a slash is no side if a word for another matter is straight after it, as in `L/D CQD / 12 HRS TT`.

### A second sum after a name for both ends
- A rate is after a name for both if that name comes before its figure, in its own clause or its heading's. The second side of a slash counts as the name's clause. In looking for the slash before a second sum, one that means PER, or is inside a word, a figure or the rate itself, is passed over. The sum may be on the next line.
- A quantity, a time or a percentage is no second sum. Nor is a figure with no currency before an unrecognised word, as in `2 SB`, unless it has a K or three digits in a row. A second sum's heading is a `DEM` or `DESP` straight after it that has no sum of its own, or one that covers it. `DHD` after it is no heading.

### Cargo and cargo rates
- Tonnes that are per day or hour are never the cargo, even after `CARGO`. Tonnes before a day-counting term are the cargo if `CARGO` is the very word before them.
- A cargo rate's `PER` or `PWWD` may be on the next line. A rate with no period is an error if an hour or another unit follows its terms, as in `LOAD 500 MT SHINC PER HOUR`. Hours straight after a cargo rate's day are its length if they follow `OF`, or are in brackets and at most 24. A length of 24 hours isn't listed.
- Laytime is worked out from the cargo and the rate that are kept. If it can't be, and a time is stated for that end, there's no conflict. A cargo of 0 gives a laytime of 0. The cargo and the rate are listed as unasked if no field asks for them, even when laytime is worked out from them.
- Two totals for the voyage that differ are a conflict over `:total_laytime`. A total that can't be read is only listed as unasked.
