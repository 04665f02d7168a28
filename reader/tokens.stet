// Cuts a recap into words, figures and symbols.

pub type Kind = word | figure | symbol | clause_number

pub data Token {
  kind: Kind,
  // In capitals, and a word has no dots, so that "w.t.s." is "WTS".
  spelling: Text,
  start: Int,
  finish: Int,
  line: Int,
  // Whether it's the first on its line, apart from a clause's number.
  starts_line: Bool,
  // Whether it starts a line, or follows a full stop.
  starts_clause: Bool,
  // The last dot of "W.T.S." isn't one.
  follows_full_stop: Bool,
  // Whether a colon comes between it and the token before it on its line.
  follows_colon: Bool,
  // Whether it starts a line, and a colon comes between it and the token before it.
  is_under_colon: Bool,
  follows_dash: Bool,
  // How many breaks between clauses there are up to here, counting itself if it's one.
  breaks: Int,
  // How many brackets have opened up to here.
  brackets: Int,
} where start <= finish

// Makes the dash of a figure such as "-72" a bullet, which is no part of it.
pub fn Token.drop_sign(edit self) {
  claim @start >= old @start and @finish == old @finish

  if @kind is not :figure { return }
  dash = ["-", "–"].first_where(sign => @spelling.starts_with(sign)) else return
  @spelling = @spelling.trim_prefix(dash)
  @start += dash.size
}

type Class = letter | digit | blank | symbol

// Hyphens, colons and brackets only set words apart, so they count as blanks.
fn class_of(char: Char) -> Class {
  match char {
    'a'..='z' | 'A'..='Z' => :letter
    '0'..='9' | '½' => :digit
    '.' | '-' | '_' | ':' | '=' | '*' | '(' | ')' | '[' | ']' | '"' | '\'' => :blank
    '–' | '—' | '‘' | '’' | '“' | '”' | '•' | '\u{a0}' | '\u{202f}' | '\u{feff}' => :blank
    '€' | '£' | '¥' | '−' => :symbol
    else => if char.is_space() { :blank } else if Int(char) < 128 { :symbol } else { :letter }
  }
}

pub fn tokenize(recap: Str) -> List<Token> {
  claim every later, token in result {
    token.start <= token.finish
      and every before in 0..later { result[before].finish <= token.start }
  }

  chars = recap.char_list()
  var tokens = List<Token>(), at = 0, start = 0, line = 1, breaks = 0, brackets = 0
  var starts_line = true, follows_dot = false, follows_full_stop = false, follows_colon = false
  var follows_dash = false, is_in_margin = true
  while at < chars.size {
    decreases chars.size - at

    number_size = if is_in_margin { clause_number_size(chars[at..]) } else { none }
    (kind, size) = match number_size {
      some(digits) => (some(Kind.clause_number), digits)
      none => token_at(chars, at, starts_line or follows_dot)
    }

    finish = start + chars[at..at + size].sum(char => char.utf8_size())
    if size == 1 and is_break(chars, at) { breaks += 1 }
    if kind is some(found) {
      written = recap[start..finish].upper_ascii()
      spelling = if found is :word { written.replace(".", "") } else { written }
      starts_clause = starts_line or follows_full_stop
      tokens.push(Token {
        kind: found,
        spelling,
        start,
        finish,
        line,
        starts_line,
        starts_clause,
        follows_full_stop,
        follows_colon: follows_colon and not starts_line,
        is_under_colon: follows_colon and starts_line,
        follows_dash,
        breaks,
        brackets,
      })

      // Its dot or bracket is passed over, and the line goes on as if it were only starting.
      if found is :clause_number {
        at += size + 1
        start = finish + 1
        continue
      }

      starts_line = false
      follows_dot = false
      follows_full_stop = false
      follows_colon = false
      follows_dash = false
    } else if ends_line(chars, at) {
      starts_line = true
      is_in_margin = true
      line += 1
    } else if chars[at] == '.' {
      follows_dot = true
      if is_break(chars, at) { follows_full_stop = true }
    } else if chars[at] == ':' {
      follows_colon = true
    } else if chars[at] is '-' | '–' | '—' {
      follows_dash = true
    } else if chars[at] is '(' | '[' {
      brackets += 1
    }

    if not chars[at].is_space() and chars[at] != '\u{feff}' { is_in_margin = false }
    at += size
    start = finish
  }

  tokens
}

// If a line that starts with these characters is numbered, as in "12. " or "1) ", returns how many
// digits the number has.
fn clause_number_size(chars: [Char]) -> Int? {
  size = try chars.first_items(3).find_where(char => char is not '0'..='9')
  if size > 0 and chars[size] is '.' | ')' | ']' and is_space(chars, size + 1) {
    size
  } else {
    none
  }
}

// Returns the kind of token that starts here, or none for a blank, and its size in characters.
fn token_at(chars: [Char], at: Int, is_bullet: Bool) -> (Kind?, Int) {
  // The sign of " -5" and the point of " .5" belong to the figure. A dash that starts a line or
  // follows a dot is only a bullet, and the last dot of "DEM....500" only ends a row of them.
  is_sign = chars[at] is '-' | '–' and not is_bullet and chars.get(at - 1) == ' '
  is_point = chars[at] == '.' and not has_class(chars, at - 1, :letter) and chars.get(at - 1) != '.'
  if (is_sign or is_point) and has_class(chars, at + 1, :digit) {
    return (:figure, 1 + figure_size(chars[at + 1..]))
  }

  match class_of(chars[at]) {
    :letter => (:word, word_size(chars[at..]))
    :digit => (:figure, figure_size(chars[at..]))
    :symbol => (:symbol, 1)
    :blank => (none, 1)
  }
}

// Whether this character, which isn't part of a word or a figure, comes between two clauses.
fn is_break(chars: [Char], at: Int) -> Bool {
  match chars[at] {
    ',' | ';' | '|' => true
    // The last dot of "N.O.R." isn't a full stop.
    '.' => not (is_initial(chars, at - 3) and is_initial(chars, at - 1))
    '/' => is_space(chars, at - 1) or is_space(chars, at + 1)
    else => ends_line(chars, at)
  }
}

fn ends_line(chars: [Char], at: Int) -> Bool {
  match chars[at] {
    '\n' | '\u{b}' | '\u{c}' | '\u{85}' | '\u{2028}' | '\u{2029}' => true
    '\r' => chars.get(at + 1) != '\n'
    else => false
  }
}

// Whether this is a letter on its own, with a dot after it.
fn is_initial(chars: [Char], at: Int) -> Bool {
  has_class(chars, at, :letter)
    and not has_class(chars, at - 1, :letter)
    and chars.get(at + 1) == '.'
}

fn is_space(chars: [Char], at: Int) -> Bool { chars.get(at) is some(char) and char.is_space() }

fn has_class(chars: [Char], at: Int, class: Class) -> Bool {
  chars.get(at) is some(char) and class_of(char) == class
}

fn run_size(chars: [Char], class: Class) -> Int {
  chars.find_where(char => class_of(char) != class) else chars.size
}

// Initials make one word, as in "C/P", "P&I" and "W.T.S", and so do "FD&D" and "OWNER'S".
fn word_size(chars: [Char]) -> Int {
  if starts_with_word(chars, "FD&D") { return 4 }
  if starts_with_word(chars, "F.D.&D") { return 6 }

  var size = run_size(chars, :letter)
  starts_with_initial = size == 1
  while size < chars.size {
    decreases chars.size - size

    letters = run_size(chars[size + 1..], :letter)
    is_joined =
      chars[size] is '\'' | '’' or (starts_with_initial and chars[size] is '.' | '/' | '&')
    if not is_joined or letters != 1 { break }
    size += 2
  }

  size
}

fn starts_with_word(chars: [Char], word: Str) -> Bool {
  for at, byte in word.bytes {
    if chars.get(at)?.lower_ascii() != Char(byte.lower_ascii()) { return false }
  }

  not has_class(chars, word.size, :letter)
}

// A figure takes in any punctuation between its digits, so that no part of "48/72", "12.500,00" or
// "12 500" can be mistaken for a number of its own.
fn figure_size(chars: [Char]) -> Int {
  var size = run_size(chars, :digit)
  while size < chars.size {
    decreases chars.size - size

    digits = run_size(chars[size + 1..], :digit)
    is_joined = match chars[size] {
      ',' | '.' | '\'' | '’' | '/' | '-' | '–' | ':' => digits > 0
      ' ' | '\u{a0}' | '\u{202f}' => size <= 3 and digits == 3
      else => false
    }

    if not is_joined { break }
    size += 1 + digits
  }

  size
}
