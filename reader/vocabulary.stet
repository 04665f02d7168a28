// The words and abbreviations that the reader knows.

import ./arithmetic { TimeUnit }
import ./terms { Currency, Flag }

// The part that a phrase plays in a recap.
pub type Role =
  | laytime
  | demurrage
  | despatch
  | flags_only
  | figure
  | thousand
  | time(TimeUnit)
  // This is none for a currency that no record can be in.
  | currency(Currency?)
  | per
  | per_day
  | per_hour
  | other_unit
  // The ship's insurance. It's reported, but unlike an unknown word it can't be a figure's unit.
  | defence_cover
  // The 12 of a line that starts "12. ". It's reported, and nothing is read across it.
  | clause_number
  // Words that would have set this flag, but are answered with a NO. They're reported.
  | denied(Flag)
  // An end's name that starts a clause and heads the time after it, as in "LOAD 36 HRS". Any other
  // name is a filler.
  | heading_name
  // A word of the cargo or a cargo rate, which only a reading for an end finds.
  | tonnage
  | negation(Negation)
  | filler
  | slash
  | stop
  | unknown(Unknown)

// What an unknown phrase is. Each is listed, and may be the subject or the unit of a figure.
pub type Unknown =
  | word
  // A figure of a time such as "2 1/2 DAYS".
  | mixed_number

// The NOT of a NOT ALLOWED that's complete is closed, and negates nothing after it.
pub type Negation = open | closed

pub data Meaning { role: Role, flags: List<Flag> = [] }

// Each row gives a meaning and the phrases that have it. They use only the first spelling of a
// word in `synonyms`, and leave out fillers.
const rows: List<(Role, List<Flag>, Str)> = [
  (:laytime, [], "LAYTIME|LAY TIME|TIME ALLOWED"),
  (:demurrage, [], "DEMURRAGE"),
  (:despatch, [], "DESPATCH|DESPATCH MONEY"),

  (:demurrage, [:half_despatch], "DHD|DEMURRAGE HALF DESPATCH|DEMURRAGE / HALF DESPATCH"),
  (:demurrage, [:half_despatch], "DEMURRAGE HD|DEMURRAGE / HD"),
  (:despatch, [:half_despatch], "HD|H/D|HALF DESPATCH|50 % DESPATCH"),
  (:flags_only, [:half_despatch], "DESPATCH HALF|DESPATCH HALF DEMURRAGE"),
  (:flags_only, [:half_despatch], "DESPATCH 50 %|DESPATCH 50 % DEMURRAGE"),
  (:flags_only, [:half_despatch], "DESPATCH 0.5 DEMURRAGE"),
  (:flags_only, [:free_despatch], "FD|FREE DESPATCH|NO DESPATCH|DESPATCH FREE|DESPATCH NIL"),
  (:flags_only, [:working_time_saved], "WTS|AWTS|WORKING TIME SAVED|ALL WORKING TIME SAVED"),
  (:flags_only, [:working_time_saved], "LTS|ALTS|LAYTIME SAVED|ALL LAYTIME SAVED"),
  (:flags_only, [:all_time_saved], "ATS|ALL TIME SAVED"),

  (:flags_only, [:shinc], "SHINC|SUNDAYS HOLIDAYS INCLUDED"),
  (:flags_only, [:shex], "SHEX|SUNDAYS HOLIDAYS EXCEPTED"),
  (:flags_only, [:sshinc], "SSHINC|SATSHINC|SATURDAYS SHINC|SATURDAYS SUNDAYS HOLIDAYS INCLUDED"),
  (:flags_only, [:sshinc], "SATURDAYS , SUNDAYS HOLIDAYS INCLUDED"),
  (:flags_only, [:sshex], "SSHEX|SATSHEX|SATURDAYS SHEX|SATURDAYS SUNDAYS HOLIDAYS EXCEPTED"),
  (:flags_only, [:sshex], "SATURDAYS , SUNDAYS HOLIDAYS EXCEPTED"),
  (:flags_only, [:fhinc], "FHINC|FRIDAYS HOLIDAYS INCLUDED"),
  (:flags_only, [:fhex], "FHEX|FRIDAYS HOLIDAYS EXCEPTED"),
  (:flags_only, [:unless_used], "UU|UNLESS USED"),
  (:flags_only, [:even_if_used], "EIU|EVEN IF USED"),
  (:flags_only, [:weather_working_days], "PWWD"),
  (:flags_only, [:reversible], "REVERSIBLE"),
  (:flags_only, [:non_reversible], "NONREVERSIBLE|NON REVERSIBLE|NOT REVERSIBLE"),
  (:flags_only, [:pro_rata], "PR|PRORATA|PRO RATA|OR PRO RATA"),
  (:flags_only, [:both_ends], "BENDS|B/E|BOTH ENDS"),

  (:time(:minutes), [], "MINUTES"),
  (:time(:hours), [], "HOURS"),
  (:time(:hours), [:running_days], "RH|RHRS|RUNNING HOURS"),
  (:time(:hours), [:working_days], "WORKING HOURS"),
  (:time(:hours), [:weather_working_days], "WEATHER WORKING HOURS"),
  (:time(:days), [], "DAYS"),
  (:time(:days), [:running_days], "RUNNING DAYS"),
  (:time(:days), [:working_days], "WD|WORKING DAYS"),
  (:time(:days), [:weather_working_days], "WWD|WWDS|WW DAYS|WEATHER WORKING DAYS"),

  (:currency(:usd), [], "USD|$|US $|USD $|DOLLARS|US DOLLARS"),
  (:currency(:eur), [], "EUR|€|EURO|EUROS"),
  (:currency(:gbp), [], "GBP|£"),
  (:currency(none), [], "AED|AUD|BRL|CAD|CHF|CNY|DKK|HKD|IDR|INR|JPY|KRW|MYR|NOK|NZD|RMB|RUB"),
  (:currency(none), [], "SAR|SEK|SGD|THB|ZAR|¥"),
  (:thousand, [], "K|THOUSAND"),
  (:per, [], "PER"),
  (:per_day, [], "PD|P/D|DAILY|A DAYS"),
  (:per_day, [:pro_rata], "PDPR"),
  (:per_hour, [], "PH|P/H|PHR|HOURLY|AN HOURS"),
  (:per_hour, [:pro_rata], "PHPR"),
  (:other_unit, [], "%|MT|MTS|PMT|TON|TONS|TONNE|TONNES|CBM|BBL|GRT|DWT|TEU|LUMPSUM|LUMP SUM"),
  (:other_unit, [], "WK|WEEK|WEEKLY|MONTH|MONTHLY|CENTS|CTS|M|MIO|MILLION"),

  (:defence_cover, [], "FD&D"),
  (:negation(:open), [], "NO|NON|NOT"),
  (:filler, [], "ALLOWED|AND|&|AT|@|FOR|IS|OF|ON|RATE|THE|TO BE|TOTAL|TTL"),
  (:slash, [], "/"),
  (:stop, [], ",|;"),
]

const synonyms: List<Str> = [
  "LAYTIME L/T",
  "DEMURRAGE DEM DEMM DEMUR DEMURR",
  "DESPATCH DES DESP DISP DISPATCH",
  "HALF 1/2 ½",
  "0.5 0.50 .5 .50",
  "% PCT PERCENT",
  "MINUTES MINS MINUTE",
  "HOURS HOUR HR HRS",
  "DAYS DAY",
  "RUNNING CONSEC CONSECUTIVE",
  "FRIDAYS FRIDAY",
  "SATURDAYS SAT SATURDAY",
  "SUNDAYS SUNDAY",
  "EXCEPTED EXCLUDED",
  "; |",
]

// Abbreviations that brokers run together, as in "DHDWTSBE". None of them starts with another.
pub const joinable: List<Str> = [
  "ATS", "BENDS", "DHD", "EIU", "FHEX", "FHINC", "HD", "LTS", "PDPR", "PWWD", "SATSHEX", "SATSHINC",
  "SHEX", "SHINC", "SSHEX", "SSHINC", "UU", "WTS", "WWD",
]

// Words for other matters that count days as laytime does. They stay unrecognised.
pub const other_matters: List<Str> = [
  "NOR", "NOTICE", "NOTICES", "PAYABLE", "SUB", "SUBJECT", "SUBJECTS", "SUBS", "TT", "TURN",
]

// Only a reading for an end knows these, so that they stay unrecognised in any other.
pub const loading_names: List<Str> = ["LOAD", "LOADING", "LOADPORT"]
pub const discharging_names: List<Str> = ["DISCH", "DISCHARGE", "DISCHARGING", "DISPORT"]
pub const cargo_words: List<Str> = ["CARGO", "QTY", "QUANTITY"]
pub const gear_words: List<Str> = ["CRANE", "GANG", "HATCH", "HOOK"]
pub const tolerance_words: List<Str> = ["MOLCHOPT", "MOLCO", "MOLOO"]
pub const tonnes_words: List<Str> = ["M/T", "MT", "MTS", "TON", "TONNE", "TONNES", "TONS"]

// These give a period only after a rate. The P is that of "P/HR", which is PER before any unit.
pub const trailing_periods: List<Str> = ["P", "PHR"]

// A dot after one of these can only be a full stop, unlike those of "CONSEC. HRS" and
// "DESP....FREE".
pub const sentence_endings: List<Str> = [
  "%", "1/2", "½", "FREE", "HALF", "NO", "PERCENT", "SATURDAY", "SATURDAYS",
]

// A dot after any other spelling of these may only shorten it.
pub const full_headings: List<Str> = ["DEMURRAGE", "DESPATCH", "DISPATCH"]

// A sum per one of these is a rate, though no field can take it.
pub const long_periods: List<Str> = ["MONTH", "MONTHLY", "WEEK", "WEEKLY", "WK"]

// Holds each phrase. The first words of a longer phrase are here too, as unknown if that's all
// they are, so that a search can tell when to go on.
pub const meanings: Map<Text, Meaning> = index_phrases()

const usual_spellings: Map<Text, Text> = index_synonyms()

pub fn usual_spelling(spelling: Str) -> Text { usual_spellings.get(spelling) else spelling }

fn index_phrases() -> Map<Text, Meaning> {
  var index = Map<Text, Meaning>()
  for (role, flags, phrases) in rows {
    for phrase in phrases.split('|') {
      index[phrase] = Meaning { role, flags }
      for at, byte in phrase.bytes {
        if byte == ' ' {
          _ = index.get_or_insert(phrase[..at], Meaning { role: :unknown(:word) })
        }
      }
    }
  }

  index
}

fn index_synonyms() -> Map<Text, Text> {
  var index = Map<Text, Text>()
  for row in synonyms {
    for spelling in row.words() { index[spelling] = row.cut(' ').0 }
  }

  index
}
