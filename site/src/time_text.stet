// Reads the time at the end of a pasted line, and spots one that was left in its title.
//
// The two jobs treat punctuation differently on purpose. Reading only skips marks that can't change
// what a time means. Spotting skips nearly all of them, so that a time such as "1h + 30m", which
// can only partly be read, is refused and not miscounted.
import unicode
import ./outline { max_minutes }

table minutes_in(unit: Str) -> Int? {
  "m" or "min" or "mins" or "minute" or "minutes" => 1
  "h" or "hr" or "hrs" or "hour" or "hours" => 60
  else                                      => none
}

const number_characters = ascii_set("0123456789.")
const letters = ascii_set_where(c => c is 'a'..='z' | 'A'..='Z')

// A time has up to five words, as in "1 h and 30 min", and the longest that reads is taken.
pub fn take_time(edit words: List<Text>) -> Int? {
  for start in max(words.size - 5, 0)..words.size {
    minutes = read_time(without_separators(words[start..].join(" "))) else continue
    words.truncate(start)
    return minutes
  }

  none
}

// Takes off the marks that follow a time or a skill when it's part of a list, or ends a heading.
pub fn without_separators(text: Str) -> Str {
  unicode.split_suffix_where(text, c => c is ',' | ';' | ':').0
}

// Reads a time such as "45m", "(1.5h)" or "1h 30min". Only hours may come before minutes.
fn read_time(text: Str) -> Int? {
  bare = text.strip_prefix("(")?.strip_suffix(")") else text
  (amount, unit, rest) = try read_amount(bare)
  var total = amount * F64(unit)
  if not rest.is_empty() {
    joined = rest.strip_prefix(", ") else rest.strip_prefix("and ") else rest
    (more, 1, "") = try read_amount(joined) else return none
    if unit != 60 { return none }
    total += more
  }

  total.round().to_int_clamped(0, max_minutes + 1)
}

// Returns the number that the text begins with, the minutes in its unit, and the text after those.
fn read_amount(text: Str) -> (F64, Int, Str)? {
  number_end = text.bytes.skip(0, number_characters)
  after = text[number_end..].trim()
  unit_end = after.bytes.skip(0, letters)
  rest = after[unit_end..]
  (
    try text[..number_end].to_float(),
    try minutes_in(after[..unit_end].lower_ascii()),
    (rest.strip_prefix(".") else rest).trim(),
  )
}

// Whether a title ends in a number and a unit. Letters just before the number make it part of a
// name, such as "H2M", unless they follow another number, as in "1h30m".
pub fn ends_in_time(title: Str) -> Bool {
  (amount, unit) = unicode.split_suffix_where(without_joiners(title), unicode.is_letter)
  (front, number) = unicode.split_suffix_where(unicode.trim(amount), c => c.is_digit())
  (earlier, prefix) = unicode.split_suffix_where(front, c => c is 'a'..='z' | 'A'..='Z')
  is_name = not prefix.is_empty() and earlier.trim().bytes is not [.., '0'..='9']
  minutes_in(unit.lower_ascii()) is not none and not number.is_empty() and not is_name
}

// Whether a title ends like "1:30".
pub fn ends_like_clock(title: Str) -> Bool {
  without_joiners(title).bytes is [.., '0'..='9', ':', '0'..='9', '0'..='9']
}

// Takes any punctuation, signs such as "+", and "and" off the end of a title.
fn without_joiners(title: Str) -> Str {
  var rest = title
  loop {
    rest = unicode.split_suffix_where(rest, c => {
      c.is_space() or (unicode.is_punctuation_or_symbol(c) and unicode.category(c) != :other_symbol)
    }).0

    (before, word) = unicode.split_suffix_where(rest, unicode.is_word_char)
    if not word.equals_no_case_ascii("and") { return rest }
    rest = before
  }
}
