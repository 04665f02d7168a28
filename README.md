# recap
This Stet package reads the terms of a ship's charter from a broker's shorthand, and fills a record of your own with them. You give each field a unit and a range. A value that doesn't fit them comes back as an error that names the field.

When a ship is hired for a voyage, the broker sends a **recap**, which is a short message that sums up what was agreed. Three of its terms put a price on time in port:
- **Laytime** is the time that the charterer, who hires the ship, is allowed for loading and discharging.
- **Demurrage** is what the charterer pays the owner for each day beyond that.
- **Despatch** is what the owner pays the charterer for each day saved. It's often half of demurrage.

So `3 DAYS SHINC, DEM USD 12,000 DHD` allows three days, with Sundays and holidays included. Demurrage is 12,000 dollars a day, and despatch is half of that. SHEX would leave Sundays and holidays out.

## Reading a recap
Add the package to your project with `stet add FOLDER desk/recap`, where FOLDER is this one. Then declare a record, give each field a note that says what it asks for, and call `read`.

```stet
import desk/recap

type Laytime = Int where 12 <= it <= 240
type DailyRate = Int where 0 <= it <= 10_000_000

data Fixture { laytime: Laytime, demurrage: DailyRate, despatch: DailyRate?, is_shinc: Bool }

Fixture is recap.Terms {
  may build
  laytime as :laytime(:hours)
  demurrage as :demurrage(:cents_per_day)
  despatch as :despatch(:cents_per_day)
  is_shinc as :flag(:shinc)
}

fn main() {
  reading = recap.read<Fixture>("3 DAYS SHINC WIBON, DEM USD 12,500.25 DHD WTS, SHEX")
  Console.print("{reading.terms}")
  for words in reading.unrecognised { Console.print("not recognised: {words.text}") }
  for words in reading.unasked { Console.print("no field for: {words.text}") }
  for conflict in reading.conflicts {
    Console.print("kept {conflict.kept.text} over {conflict.others[0].text}")
  }
}
```

    Fixture { laytime: 72, demurrage: 1250025, despatch: some(625012), is_shinc: true }
    not recognised: WIBON
    no field for: WTS
    no field for: SHEX
    kept SHINC over SHEX

**Look at the three lists before you rely on the record.** Each entry has the recap's own words and their line.
- `unrecognised` has the words that weren't understood. They may qualify a term, as `LOAD` does in `LAYTIME 36 HRS LOAD`.
- `conflicts` has each term that's stated with different values. The record has the first value, except that half despatch beats any other despatch.
- `unasked` has the terms that were understood, but that no field asks for.

The reader goes by words and punctuation, so it can misread a recap, and sometimes lists nothing. [Limits](#limits) shows how.

To try recaps of your own, there's a demo that reads one from standard input:

    stet build demo/main.stet -o tmp/demo
    tmp/demo < demo/recap.txt

## Reading for each end
A voyage has two ends, the loading port and the discharging port, and a recap often gives them different terms. `read_end` fills a record for one end. It knows the ends' names, and it can work laytime out from the cargo and the rate at which that's loaded or discharged. If you know the cargo's real weight from the bill of lading, pass it in kilograms.

```stet
import desk/recap

data Call { minutes: Int, demurrage: Int, is_shinc: Bool }

Call is recap.Terms {
  may build
  minutes as :laytime(:minutes)
  demurrage as :demurrage(:dollars_per_day)
  is_shinc as :flag(:shinc)
}

fn main() {
  text = "CARGO 50,000 MT\nLOAD 8,000 MT SHINC / DISCH 5,000 MT SHEX\nDEM USD 15,000"
  loading = recap.read_end<Call>(text, :loading)
  discharging = recap.read_end<Call>(text, :discharging, bill_of_lading: 52_000_000)
  Console.print("loading: {loading.terms}")
  Console.print("discharging: {discharging.terms}")
}
```

    loading: Call { minutes: 9000, demurrage: 15000, is_shinc: true }
    discharging: Call { minutes: 14976, demurrage: 15000, is_shinc: false }

## What's proved, and what's only tested
**Understanding a recap is only tested.** That takes in cutting it into words, looking them up, and deciding which heading an amount belongs to, what a `NO` applies to and which end a term is for. The tests compare the reader with simple models on generated recaps, and read recaps of several megabytes.

The proofs start from the words and terms that were found. They show that:
- A figure is read exactly and converted to a field's unit exactly, or else it's refused.
- Half despatch is half of demurrage, rounded down to the cent.
- The reader never sets both SHINC and SHEX.
- A term is listed as a conflict exactly when it was found twice with different values.
- A term that was found to be one end's alone never reaches the other end's record or conflicts.
- A laytime that's worked out is within half a minute of the cargo divided by its rate.

The proofs follow terms into the fields of three sample records. Filling any other record is only tested, but **each of your ranges and rules is checked on every call.** [The proofs in detail](#the-proofs-in-detail) says just what each proof covers.

## Records
### Fields
Give each field a note, or leave it to its default with `skip`. A field with no note, or of the wrong type for its note, stops the build.

| Note | Reads, for example |
|-|-|
| `:laytime(unit)`, in `:minutes`, `:hours` or `:days` | `LAYTIME 72 HRS`, `3 DAYS 12 HRS SHINC`, `3.5 WWD` |
| `:demurrage(unit)`, in `:cents_per_day` or `:dollars_per_day` | `DEM USD 12,500 PDPR`, `DEM $12.5K/DAY`, `USD 500 PER HOUR DEM` |
| `:despatch(unit)`, in the same | `DESP USD 6,000`, `DEM/DESP USD 12,000/6,000`, `DHD`, `DESP 50% OF DEM`, `FREE DESPATCH` |
| `:cargo(unit)`, in `:kilograms` or `:tonnes`, for an end | `CARGO 50,000 MT`, `50,000 MT 10 PCT MOLOO` |
| `:cargo_rate(:tonnes_per_day)`, for an end | `LOAD 8,000 MT PWWD`, `DISCH 500 MT/HR`, `LOAD 8000 SHINC` |
| `:flag(:shinc)`, `:shex`, `:sshinc`, `:sshex`, `:fhinc`, `:fhex` | `SHINC`, `SATSHEX`, `FRIDAYS AND HOLIDAYS EXCEPTED` |
| `:flag(:running_days)`, `:working_days`, `:weather_working_days` | `72 RUNNING HOURS`, `LAYTIME 3 WD`, `WWD` |
| `:flag(:unless_used)`, `:even_if_used` | `UU`, `EIU` |
| `:flag(:half_despatch)`, `:free_despatch` | `DHD`, `HD`, `FD` |
| `:flag(:working_time_saved)`, `:all_time_saved` | `WTS`, `LTS`, `ATS` |
| `:flag(:reversible)`, `:non_reversible` | `REVERSIBLE`, `NON-REVERSIBLE` |
| `:flag(:pro_rata)` | `PDPR`, `PRO RATA` |
| `:flag(:both_ends)` | `WTS BENDS` |
| `:abbreviation("WIBON")` | Any one word that the reader doesn't know, as a flag |

Flags on one row rule each other out. reader/vocabulary.stet has every spelling.

- **A number** is an `Int`, `u8`, `u16`, `u32`, `u64` or `i32`, or a refined or distinct one. If the recap doesn't state it, it takes its default, or is none if it's optional, or else is an error.
- **A flag** is a `Bool`, which is false unless the recap sets it. A `Bool?` is none if the recap states nothing on its row. Either can have a default, as below.
- **A range** is a `where`, on the field's type or on the record. On the record, put commas between the ranges rather than `and`, so that an error can name just one field.
- **Rates are in US dollars,** unless you put `currency = :eur` or `currency = :gbp` with the notes. `:dollars_per_day` then counts whole euros or pounds. Nothing is converted between currencies.

### Defaults for flags
Give a flag a default, and it falls back on that where the recap leaves the matter open.

```stet
data House { is_shex: Bool = true, is_wibon: Bool = true, is_reversible: Bool? = false }

House is recap.Terms {
  may build
  is_shex as :flag(:shex)
  is_wibon as :abbreviation("WIBON")
  is_reversible as :flag(:reversible)
}
```

- The recap settles the matter if it states any flag on that row, so `SHINC` makes `is_shex` false. It also does if it says no to that very flag, as in `NOT SHEX` or `WIBON: NO`. The flag is then read as if it had no default, so after such a no, a `Bool?` is none.
- The matter stays open after `SHINC: NO`, after another matter's term, as in `NOR ATDN SHEX` or `NOR NOT SHEX`, and after what's said only of the other end.
- A default is never listed, and conflicts with nothing. Your record's rules are tested with the defaults in it.
- Two flags on one row can't both be true by default. That stops the build.
- Half or free despatch by default gives the despatch rate too, ahead of that field's own default. It's half of the recap's demurrage, or else of your default one. With neither, despatch is unstated.

### Errors
`read` fails with a `FieldError`, which has the `field`, the `problem` and the words that `stated` it, and prints like this:

    laytime: "LAYTIME 241 HRS" on line 1 is outside its range (at least 12 and at most 240 hours)

The problem is `:out_of_range`, `:missing`, `:wrong_unit`, `:not_whole` (36 hours in a field of days), `:unreadable` (`48/72 HRS`), `:too_large`, `:no_demurrage` (for half despatch to halve), or `:no_cargo` or `:zero_rate` (for a laytime to be worked out). An error in the bill of lading's weight has no words that stated it. A rule of yours that isn't about just one field, such as `despatch <= demurrage`, fails with a `RuleError` that lists the fields in it.

## Clauses and headings
A clause ends at a line break, a full stop, a comma, a semicolon, a vertical bar, or a slash with a blank beside it. A dash ends none. A heading is a word such as `LAYTIME`, `DEM` or `DESP`, and its amount may come before it or after it. Below, a *rate* is demurrage or despatch unless it's called a cargo rate, and the *day-counting terms* are SHINC, SHEX, SSHINC, SSHEX, FHINC and FHEX.

### Numbered clauses
One or two digits that start a line, after any blanks, are a clause's number if a dot or a closing bracket and then a blank follow them. The number is listed as unrecognised, and is never an amount. The rest of its line is read as it would be without the number, except that it adds nothing to a heading or an amount on an earlier line. So `1) 72 HRS SHINC` gives 72 hours, and `DEMURRAGE` above `10) USD 15,000` gives no rate.

### A heading that ends another sentence
A heading's amount may be in a later line or sentence. But if the heading already has an amount, or follows an unrecognised word in its clause, it leaves that one alone when any of these holds:
- It has its own heading, as `USD 6,000 DESP` does under `ONCE ON DEMURRAGE ALWAYS ON DEMURRAGE.`
- It measures something else, as `72 HRS SHINC` does under `ADDCOM ON FRT/DEM`.
- An unrecognised word is straight after it, as in `USD 450,000 FREIGHT`.

The amount is then read as if the heading weren't there. The rule isn't for a heading with a colon, or for `DEM.` or `DESP.` before a sum on its line.

### Words about other matters
Notices, subjects, payments and turn time count days too. So a day-counting term, UU or EIU, in any spelling, isn't the laytime's when both of these hold:
- No laytime is read from its clause.
- One of these words comes before it in its clause: NOR, NOTICE, NOTICES, SUB, SUBS, SUBJECT, SUBJECTS, PAYABLE, TT or TURN.

It then sets nothing, conflicts with nothing, and is listed as unrecognised. `TURN TIME ALLOWED 12 HRS` reads as `TURN TIME 12 HRS` does, and gives no laytime.

`FD&D` is the ship's insurance, and is listed whole as unrecognised. `FD & D`, `FD+D` and `FD AND D` aren't despatch either, and are listed as `FD` and `D`. A plain `FD` is free despatch.

`1.25% ON DEMURRAGE` is a commission, and `DISP` beside a number of tonnes is the ship's displacement. Each is only listed as unrecognised. Tonnes after any other spelling of despatch are an error.

## Saying no
`NO`, `NON` or `NOT` before a term negates it, so it sets nothing and both are listed as unrecognised. The exceptions are `NO DESPATCH`, `NON-REVERSIBLE` and `NOT REVERSIBLE`, which are terms of their own.

An `OR NOT` that ends a line or a sentence negates nothing after it, as in `WHETHER IN BERTH OR NOT`. `NOT ALLOWED` negates nothing past a line break, a full stop or a dash. Any other `NOT`, `NOT BE` or `NOT TO BE` negates the term after it, even at the start of the next line. So `SHALL NOT BE REVERSIBLE` sets no flag, and is listed.

When a flag's words are followed on their line by a colon and a `NO` that ends its clause, they're read as if `NOT` came before them. So `REVERSIBLE: NO` sets non-reversible, and `SHINC: NO` sets nothing and is listed. The same goes for an abbreviation of your own, as in `WIBON: NO`. `SHINC: NO DESPATCH` is still SHINC and free despatch.

`NOT ALLOWED` is the same answer, if it's straight after the flag on its line and ends its clause. A despatch heading that's answered in either way, or by `: NONE`, reads as `NO DESPATCH`.

## Laytime
### Times in parts
`LAYTIME 3 WWD 12 HRS` is 84 hours. But if a round or square bracket opens between a time and a smaller one that would be added to it, the laytime is refused as `:unreadable`, as in `LAYTIME 5 WWD (8 HRS)`. That's so even if a sum was meant, as it may be in `3 DAYS (12 HRS)`. Nothing is added in `5 WWD (24 HRS)` or `72 HRS (3 DAYS)`, so those are read, and so is `(3 DAYS 12 HRS)`.

### The length of a day
A number of hours, plain, running or consecutive, gives the length of a day in either of these places:
- After a word for a day and then `OF`, as in `PWWD OF 24 HRS`. The words for a day are DAY, WD, WWD, PWWD, PD and PDPR, in any spelling. Day-counting terms, UU or EIU may come before the `OF`, and a line may break anywhere.
- Straight after WWD or PWWD, in any spelling, on the same line, in brackets or not, if the number is 24.

Such hours are never a laytime, set no kind of day, and conflict with nothing. The terms around them are read as if they weren't there. They're listed as unrecognised, unless they describe the days that the laytime itself is given in. If those days aren't 24 hours long, as in `LAYTIME 5 WWD OF 8 HRS`, the laytime is refused as `:unreadable`.

## Demurrage and despatch
A rate with no period is per day, and one per hour is multiplied by 24. A rate with no currency is in the record's, and one in any other currency is an error. Free despatch is a rate of 0.

After a rate, `P/` before a unit means `PER`, and `PHR` means per hour. So `DEM USD 500 P/HR` is 12,000 dollars a day, and `DEM USD 0.50 P/MT` is refused. Neither gives the period of a rate that comes after it: `DEM PHR USD 500` gives no rate, and `PHR DEM USD 500` gives 500 a day.

A rate is refused when only unrecognised words, with no figure, stand between it and a `PER` unit in its clause, if that unit would have changed or refused it. That holds in any spelling, as in `DEM USD 500 NET PER HOUR`, `NET/HR` and `PER DAY NET PMT`.

The period of a demurrage or despatch rate doesn't set the laytime's kind of day, or conflict with it. Per running day or hour just means per day or hour. A rate per working or weather working day or hour, or followed by `PWWD`, is worked out as for a plain day or hour, and those words are listed as unrecognised.

After both headings, a second figure that's per anything is the pair's, with blanks around the slash or without. So `DEM/DESP USD 0.50 / 0.25 PER MT` is refused, and so is `DEM/DESP USD 12,000 / USD 21 PMT`. A quantity, a time or a percentage after a slash with a blank isn't the pair's: `DEM/DESP USD 12,000 / 8,000 MT PER DAY` gives demurrage and no despatch.

## The two ends
`read` takes a recap as one set of terms, and knows no names, cargo or cargo rates. `read_end` follows these rules as well as all the others.

### Whose clause it is
- LOAD, LOADING and LOADPORT name loading. DISCH, DISCHARGE, DISCHARGING and DISPORT name discharging. PORT may follow. `L/D` names both, as do two names joined by a slash, `AND` or `&`. Names aren't listed.
- A clause that names one end is that end's. If it goes on to name the other, it's cut at the last slash between them, or else before the second name. A slash that means PER, as in `MT/DAY`, neither ends a clause nor cuts one. Nor does one in a pair of rates, so `DEM/DESP USD 500 / USD 250 AT LOADPORT` is all loading's. That of `DEM/DESP` never cuts one.
- A clause of only day-counting terms, UU or EIU goes with the one before it on its line.
- Any other clause is for both ends. So are the flags in a clause with BENDS.
- When a slash parts the two ends' clauses, the first's heading, or its word for another matter, covers both, as in `DEM LOAD USD 500 / DISCH USD 400` and `TT LOAD 6 HRS / DISCH 24 HRS`.
- After a name for both, `8,000/6,000 MT` gives each end a figure, and `8,000 MT SHINC / 6,000 MT SHEX` gives each a side of the slash, in the order named. Times pair likewise. `CQD` alone on either side is that end's side, as in `L/D 8,000 MT SHINC / CQD`, and is still listed as unrecognised.
- Sums of money don't pair. A rate after a name for both is refused as `:unreadable` if the next slash on its line is straight before a second sum that has no heading, as in `DEM L/D USD 500 / USD 400` and `DEM L/D USD 500 PDPR / 400 PDPR`. `DEM L/D USD 500 / DESP USD 250` is read.

An end's own statement is kept over one for both, and conflicts if they differ. Half despatch still wins. The other end's terms are listed as unasked, and unrecognised words are listed wherever they stand.

### An end's laytime, cargo and cargo rate
- A name that starts a clause heads a time, as LAYTIME does.
- One time for both ends is the voyage's total. It's neither end's laytime, and is listed as unasked. One with a fraction, as in `L/D 2 1/2 DAYS` or `L/D 2-1/2 DAYS`, is listed as unrecognised.
- The cargo, always for both ends, is the tonnes straight after CARGO, QUANTITY or QTY, or straight before a percentage and MOLOO, MOLCO or MOLCHOPT. That tolerance is still listed. The bill of lading's weight, in kilograms, replaces the cargo with no conflict.
- A cargo rate is tonnes per day or hour, or tonnes straight before a day-counting term. It counts only in a clause with a name, BENDS or LAYTIME. Straight after a name, `MT` may be left out before `PWWD` or a day-counting term. The cargo rate's kind of day is the laytime's.
- Tonnes are MT, MTS, M/T, TON, TONS, TONNE or TONNES, with METRIC in front or without.
- Laytime is cargo divided by cargo rate, to the nearest minute, with halves rounded up. That has to fit the field's unit and range, so ask for minutes unless you want an error for any part of an hour.
- A time stated for that end is kept over it, and conflicts if they differ. With no such time, a cargo rate gives an error that names laytime if there's no cargo, if it's zero, if its day isn't 24 hours, or if its clause has HATCH, CRANE, HOOK or GANG.
- A field for the cargo rate is an error too if the rate is per one of those four, or is written as `MT/12 HRS` or `MT PWWD (8 HRS)`. It has 8,000 for `8,000 MT PWWD OF 8 HRS`.

## Limits
The rules above go by words and punctuation alone, so each can be wrong either way. Each case here is how the reader behaves today, and a ⏎ is a line break.

### Limits of records and defaults
- A skipped field is outside the rules. If `is_shex: Bool = true` is skipped, `SHINC` gives a record with both SHINC and SHEX.
- `FREIGHT NOT PRO RATA` and `IN BERTH OR NOT (WIBON)` each count as a no, and keep a flag from its default.
- Words that aren't recognised settle nothing. So a default of true stands for SHEX after `SUNDAYS TO COUNT`, and for WIBON after `BERTH CHARTER`.
- A mark straight after an abbreviation of your own hides the no before it. So a default of true stands for WIBON after `NO WIBON!` and `NO WIBON+WIPON`.

### Limits of saying no
- A negation reaches only the first of the abbreviations that are run together. `NOT SHEXUU` sets UU, and `NO DHDWTS` sets WTS.
- Only the forms under [Saying no](#saying-no) are answers. Reversible is set by `REVERSIBLE - NO`, `REVERSIBLE? NO`, `REVERSIBLE: N`, `REVERSIBLE: NO THANKS`, `REVERSIBLE LAYTIME: NO`, `REVERSIBLE: NONE`, `REVERSIBLE NOT PERMITTED`, `REVERSIBLE NOT TO BE ALLOWED`, and `REVERSIBLE:` with `NO` on the next line. A dash ends no clause, so it's set by `REVERSIBLE NOT ALLOWED - DEM USD 500` too.
- `COMM ON DESPATCH: NO` gives free despatch.

### Limits of clauses and headings
- A year or a reference after a heading takes the rate's currency, and becomes the rate. `DEM FOR 2027: USD 15,000 PDPR` gives 2,027 dollars a day, and `DEMURRAGE (20): USD 15,000 PDPR` gives 20.
- Under `FIOST DEM`, `USD 12,000 NET` gives no rate, and `USD 12,000 DESP TBA` gives despatch. So does `USD 12,000 DESP` with `USD 6,000` wrapped to the next line, in a conflict.
- Under `ADDCOM ON FRT/DEM`, `USD 450,000` is still demurrage, and so is `USD 450,000 FOR FREIGHT`. So is the sum in `ADDCOM ON FRT/DEM. USD 6,000 DESP`.
- The `DEM` of `ADDCOM ON FRT / DEM` is alone in its clause, so `72 HRS SHINC` under it is an error.
- The `DESP` of `USD 500 DEM / DESP` is alone in its clause too, so it takes the next line's amount. `USD 500 DEM / DESP⏎USD 450,000 FREIGHT` gives despatch of 450,000. With no blanks around the slash, it gives none.
- A clause's number is found by its form. The 12 is a number of days in `(12) WWD SHEX`, `12.) WWD SHEX`, `- 12. WWD SHEX` and `12 WWD SHEX`, and so is the 100 of `100. WWD SHEX`. But `72. HRS SHINC` gives no laytime.
- Another matter's SHINC is taken as the laytime's in `NOR WWWW, SHINC`, `SHINC FOR NOTICES`, `LAYTIME 72 HRS AFTER NOR SHINC` and `DOCS WITHIN 2 DAYS SHINC`. The laytime's is set aside in `NOR WIBON/LOAD 8,000 MT SHINC`, unless you read for an end, where a cargo rate counts as laytime.

### Limits of laytime
- Another matter's time isn't set aside, so `24 HRS SHINC NOTICE`, `LAYTIME 6 HRS AFTER NOR` and `NOTICE TIME ALLOWED 6 HRS` each give a laytime.
- A day's length is found by its place. Read for no end, after `LOAD 8,000 MT`, each of these gives a laytime of 24 hours: `PWWD, OF 24 HRS SHEX`, `PWWD SHEX/UU OF 24 HRS SHEX`, `PWWD OF 24 WORKING HOURS SHEX`, and `PWWD` with `24 HRS SHEX` on the next line. So does `DEM USD 500 PER DAY (24 HRS) SHINC`. But `LOAD 8,000 MT PWWD 24 HRS SHINC` gives none, even if a laytime was meant.
- In `DEM USD 500 NET PWWD`, an unknown word parts the rate from its period. That can't be told from a loading rate's, and is taken as the laytime's kind of day.

### Limits of demurrage and despatch
- A range with a K on each figure is read as one of its figures, so `DEM USD 12K - 15K` gives 12,000.
- Unrecognised words after a rate are just listed, even if they change its meaning, unless they hide a `PER` unit. `DEM USD 15 GRAND` is 15 dollars a day. `DEM $500 MXN`, `DEM USD 500 A WEEK`, `DEM USD 500 NET PER VOYAGE`, `DEM USD 500, NET PER HOUR` and `DEM USD 500 NET WTS PER HOUR` are each 500. But `DEM USD 500 CRANES PER HOUR` is refused, even if the hour is the cranes'.
- Initials that slashes join, such as `P/H/H/D`, `P/D/W.W.D.` and `P/T`, are one unrecognised word. So `DEM USD 500 P/H/H/D` is 500 a day.
- `DEM/DESP USD 12,000 / USD 21 PMT` is refused, even if the second sum is the freight.

### Limits of whose a term is
- A name on the line after its amount is lost, so `DEM USD 500⏎AT LOADPORT` gives both ends 500. Nor does a name alone on a line own the lines under it.
- Terms after the second name in a clause are that end's alone. In `LOAD 8,000 MT SHINC - DISCH 5,000 MT SHEX - DEM USD 15,000 DHD`, loading gets no demurrage or despatch.
- Two headings that each cover both ends need punctuation between them. `DEM LOAD USD 28,000 / DISCH USD 25,000 DESP LOAD USD 14,000 / DISCH USD 12,500` gives discharging despatch of 25,000 and no demurrage, and loading no despatch. With a comma before `DESP`, it's read rightly.
- Blanks around a slash matter in a pair of rates with dotted headings and no currency. `DEM./DESP. LOAD 12,000/6,000 SHINC` gives loading no rates, and is taken for a cargo rate that can't be read. With `12,000 / 6,000`, it gives both.
- They also matter between two pairs with no punctuation. `LOAD USD 500/250 DEM/DESP DISCH USD 400/200 DEM/DESP` gives each end its pair. With `500 / 250` and `400 / 200`, loading gets neither rate.
- SHEX is for both ends in `LOAD 2 DAYS, WWD SHEX`, in `DISCH. 2 DAYS SHEX`, where the dot ends the clause, and on the line under `LOADING:`. In `SHINC LOAD / DISCH SHEX` the names are joined, so both terms are.
- Discharging gets the UU of `LOAD SHEX/UU DISCH SHINC`, and the SHEX of `LOAD 2 DAYS, SHEX DISCH 3 DAYS`.
- A word for another matter covers the second end wherever it stands in the first's clause, so `LOAD 2 DAYS NOR WIBON / DISCH 3 DAYS` gives discharging no laytime. No other word covers it, and none does from another line, so `SHIFTING LOAD 2 HRS / DISCH 4 HRS` gives discharging four hours, and `TT:` above `LOAD 6 HRS` gives loading six.
- A period or a currency isn't shared between clauses or sides. Loading has 500 a day in `DEM LOAD USD 500 / DISCH USD 400 PER HOUR`, and no rate in `L/D 8,000 MT / 6,000 MT PWWD`.
- Any two times after a name for both are sides, so discharging has six hours in `L/D 72 HRS / 6 HRS TT`. Flags don't pair, so `L/D SHINC/SHEX` is a conflict.
- `CQD` is a side only opposite a time or tonnes, and after the slash it has to end its clause. So both ends get the SHINC of `L/D SHINC / CQD`, and the rate of `L/D 8,000 MT SHINC / CQD DEM USD 500`.
- `DEM L/D USD 500, FRT USD 21 / USD 20` is refused, even if the second sum is the freight's. But `DEM L/D USD 500 / DISCH USD 400` and `DEM USD 500 / USD 400 L/D` are 500 for both, and `L/D USD 500 / USD 400 DEM` is 400 for both.

### Limits of an end's laytime and cargo
- A cargo in two parcels is read as the first, so `CARGO 30,000 MT WHEAT AND 20,000 MT BARLEY` is 30,000 tonnes.
- A cargo rate per hatch or hook is taken as the ship's if its line wraps. `LOAD 1,000 MT⏎PER HATCH PER DAY` is 1,000 tonnes a day, and `LOAD 100 MT PER⏎HOOK PER HOUR` is 100.
- A range with a K on each figure is read as its top, so `LOAD 8K TO 10K MT SHINC` and `LOAD 8K-10K MT SHINC` are 10,000 tonnes a day.
- `L/D 1/2 DAY` is a pair, and gives loading one day and discharging two, even if half a day was meant.
- `LAYTIME 72 HRS BENDS` is a total, even if each end was meant. `LOAD 12 HRS TT` is loading's laytime, and `LOAD 8000 WWD` is 8,000 days.
- No cargo is read from `CARGO ABT 50,000 MT` or `50,000 MT, 10% MOLOO`. A tolerance never changes the cargo.
- No cargo rate is read from `LOAD 8,000 MT, SHINC`, `LOAD 8,000 MT MIN PD`, `LOAD 8000 PD`, `LOAD 8,000 TPD`, or the line under `LOADING:` or `LAYTIME:` unless it has a name, BENDS or LAYTIME of its own. But one is from `LOAD PORT CONSUMPTION 3 MT PER DAY`.
- Other words after a cargo rate are just listed. So `LOAD 1,000 MT PD` is 1,000 tonnes a day for the ship before `PER HOLD`, `BASIS 5 HATCHES` or `, PER HATCH`. But `SHORE CRANE` in its clause refuses the laytime.
- Hours after a cargo rate that aren't found as its day's length may be read as a stated time, which is kept in a conflict, as in `LOAD 8,000 MT PWWD 8 HRS SHEX`.

## The proofs in detail
A recap is cut into words and figures, those are looked up in the vocabulary, and then terms are read from them. **The cutting and the looking up are only tested.** The proofs start from the words that were found, so they don't show that a recap was understood.

Here, a *statement* is one place where a recap gives a term a value.

**Figures**
- A figure is read as exactly the number that its digits and its point spell. One that isn't digits with at most one point, or whose commas or apostrophes don't mark thousands, is refused. Any other of up to 18 digits and nine places is read.
- A rate that's read by itself is exactly its figure in cents, times 1,000 if a K was taken with it, and times 24 if an hour was. A currency that was taken with it is the record's.
- A length of time is exactly the sum of the parts that were taken for it, and a day is 24 hours. No part is added once a bracket has opened after the first. Finding the brackets is only tested.
- A number of tonnes that's read is exactly its figure in kilograms, times 1,000 if it was given a K, and times 24 if it was given an hour.
- Dividing minutes, cents or kilograms into a field's unit is exact, or else refused. If the amount that's kept for a term can't be used, it's refused, and never taken as unstated.

Only tested here: **which words are taken for an amount,** which heading it goes to, that it reaches that term unchanged, and what the two rates of `DEM/DESP` share. So are when a heading leaves a later amount alone, telling a commission or a displacement from a rate, and keeping the parts of `2 1/2` from laytime. So is finding a unit behind unrecognised words, and refusing `USD 12.500`, a broken figure, or an amount that measures something else, such as a rate per ton.

**Words that are left out**
- Every word that the vocabulary doesn't have is listed as unrecognised, and so is the ship's FD&D cover. Neither sets a flag. This is about the words that remain once the lengths of days are taken out, and for an end, the names, the cargo and the cargo rates. The `BE` of `NOT BE` and the `NONE` of `DESPATCH: NONE` count as known. Your own abbreviations are then dropped from the list.
- A clause's number that was found is listed, and is never among the words that are taken for an amount.
- The step that handles answers takes the flags from each term that's straight before a colon and a `NO`, or a `NOT ALLOWED` on its line, if that ends the clause. That the record then lacks those flags is only tested.
- In a clause that no laytime is read from, each day-counting term, UU or EIU after a word for another matter is listed, and sets no flag.
- The words that are read as a rate never set the kind of day.
- In a reading for no end, no word for a day that's followed by `OF`, a figure and plain or running hours still has them when the terms are read. That includes those with day-counting terms, UU or EIU before the `OF`.

Only tested here:
- **That a term which should be read is,** and that known words which go unused are listed.
- That no other word is taken out with a day's length, a name, the cargo or a cargo rate.
- **What a `NO` or a `NOT` applies to,** apart from the two forms of answer above. That takes in where `NOT ALLOWED` stops, `NOT BE`, and a despatch heading that's answered no.
- Where a clause ends, which clauses laytime is read from, and finding a clause's number and reading the rest of its line.
- Turn time, telling `FD & D` from `FD`, and a period that stands apart from its rate, as `PWWD` does.
- The other ways to write a day's length, that a length is listed, and that adding `OF 24 HOURS` changes nothing.

**Terms,** whatever statements of them were found, and before any default is applied
- If despatch is given as half demurrage, it's half the demurrage rate, rounded down to the cent.
- SHINC and SHEX are never both set, and nor are any two flags on one row of the table under [Fields](#fields). Such a flag is set only if it was stated, and always is if nothing else was stated for its term.
- A term is listed as a conflict exactly when two of its statements have different values. The conflict quotes half despatch, or else an end's own first statement, or else the first, and all that differ from that.
- A reading for no end gives no statement to an end. So it keeps each term's first statement, half despatch apart.

Only tested here: setting a flag for an abbreviation of your own, and **that statements stay in the recap's order.** So "first" in these proofs means first in the reader's own list.

For one sample record, proved.stet follows these through `read`. The record is filled exactly when its laytime, demurrage and despatch are stated, whole and inside their ranges, and it then holds those amounts. Otherwise the error names the first field that isn't. SHINC and SHEX are each true exactly when it's the first day-counting term, so never both. Half despatch is half, and the lists of conflicts and unrecognised words are as above.

**Each end,** whatever statements were found, and whichever end each was given to
- No statement that's the other end's alone is among those that an end's record and conflicts are made from, and a total is never its laytime.
- A time stated for the end is kept over one that's worked out. One that's worked out is within half a minute of the kept cargo divided by the kept cargo rate, with halves rounded up.
- The bill of lading's weight is the only cargo, if you give one.

For a second sample record, proved.stet follows these through `read_end`, whenever the record is filled. Its cargo rate, demurrage and SHINC, and all that its conflicts quote, come from statements that aren't the other end's. Its laytime is one stated for the end, or if there's none, is within half a minute of its own cargo divided by its own cargo rate.

Only tested here: **which end a statement is given to,** which takes in names, cuts, BENDS, what a heading covers, pairs of any kind, CQD and your own abbreviations. So are refusing a rate before a second sum, finding the cargo and the cargo rates, a cargo rate's day and its hatches, that a laytime is worked out whenever it can be, and that it then conflicts with a stated time.

**Defaults,** for a third sample record whenever it's filled, whatever the recap was found to state or to say no to
- SHEX, true by default, and an optional reversible, false by default, have their defaults if nothing on their row is stated and the recap doesn't say no to them. Otherwise they're as they'd be with no default.
- SHINC and SHEX are never both true.
- When half despatch is true, stated or by default, despatch is half the demurrage, rounded down to the cent, or both are none.
- A no that's the other end's alone is dropped before an end's record is filled, and every other is kept.

Only tested here: **finding what a recap says no to, and for which end,** defaults on your own abbreviations, free despatch by default, halving a default demurrage, and that a default changes none of the three lists.

**Checked on every call:** each range and rule of your record, as the record is built.

**Also only tested:** filling records other than those samples, a number's default, the list of unasked words, and that a mistake in a record stops the build.
