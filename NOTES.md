# Notes

## Open questions
- **Which value fills the record when a term is stated twice?** The spec returns a record beside the conflicts, and doesn't say what it holds. The first statement is kept, except that half despatch wins wherever it stands, so that rule 3 has no exception. If a later line should amend an earlier one, that has to change.
- **Whose cents?** A record has one currency, which is US dollars unless it names another. A rate with no currency is taken to be in it, and a rate in any other is an error.
- **Should loading and discharging have terms of their own?** A record holds one set. So `SHINC LOAD / SHEX DISCH` is a conflict, and `LOAD` and `DISCH` are unrecognised.

## Rules that always hold
1. My record never holds a value outside a range that I declared. I get an error that names the field, and never a clamped number.
2. A number in my record is exactly what the recap says, in the unit that I declared. If it doesn't come out whole in that unit, or measures something else, I get an error that names the field.
3. When despatch is half demurrage, its rate is exactly half the demurrage rate, rounded down to the cent.
4. SHINC and SHEX never both reach one record.
5. I'm told of every term that the recap states twice with different values, and of no other.
6. I'm told of every abbreviation that wasn't recognised.
