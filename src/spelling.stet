// Splits a feature into words, in the same way whether it's listed or typed, and compares them.
import unicode

const small_words = ["a", "an", "and", "on", "or", "the", "with"]

// Ignores case, and splits at spaces and punctuation.
pub fn plain_words(text: Str) -> List<Text> {
  chars = unicode.fold_full(unicode.nfc(text)).char_list()
  var spaced = ""
  for at, char in chars {
    is_kept = not is_mark(char) or belongs_to_word(chars[..at], char, chars[at + 1..])
    spaced.push_char(if is_kept { char } else { ' ' })
  }

  unicode.words(spaced).map(word => copy word)
}

pub fn is_small(word: Str) -> Bool { small_words.any(small => small == word) }

pub fn are_all_small(words: [Text]) -> Bool { words.all(word => is_small(word)) }

pub fn without_small_start(words: [Text]) -> [Text] {
  words[words.find_where(word => not is_small(word)) else words.size..]
}

// A place where a name has a phrase. `words` are the name's own, so the last may be longer.
pub data Fit { before: List<Text>, words: List<Text>, is_shortened: Bool }

// Both are spelled as `plain_words` leaves them, with one space between words. Either may have an
// article between two words that the other doesn't.
pub fn fits(phrase: Str, name: Str) -> List<Fit> {
  // Most names can be ruled out without splitting them.
  if not phrase.words().all(word => is_article(word) or name.contains(word)) { return [] }
  typed = telling_words(phrase)
  listed = name.words().map(word => copy word)
  last = typed.last() else return []
  var found = List<Fit>()
  for start in 0..listed.size {
    var matched = 0
    for at in start..listed.size {
      if matched < typed.size - 1 and typed[matched] == listed[at] {
        matched += 1
        continue
      }

      if matched == typed.size - 1 and begins_word(last, listed[at]) {
        is_shortened = last != listed[at]
        found.push(Fit { before: listed[..start], words: listed[start..=at], is_shortened })
      }

      if matched == 0 or not is_article(listed[at]) { break }
    }
  }

  found
}

pub fn is_whole(phrase: Str, name: Str) -> Bool {
  name.starts_with(phrase.cut(' ').0) and telling_words(phrase) == telling_words(name)
}

pub fn begins(phrase: Str, name: Str) -> Bool {
  name.starts_with(phrase.cut(' ').0) and fits(phrase, name).any(fit => fit.before.is_empty())
}

pub fn begins_later_word(phrase: Str, name: Str) -> Bool {
  fits(phrase, name).any(fit => not fit.before.is_empty())
}

pub fn is_article(word: Str) -> Bool { word is "a" | "an" | "the" }

pub fn without_inner_articles(phrase: Str) -> Text { telling_words(phrase).join(" ") }

// An article at either end may tell one name from another, as in "a wing" and "type a".
fn telling_words(phrase: Str) -> List<Str> {
  words = phrase.words().list()
  var kept = List<Str>()
  for at, word in words {
    if at == 0 or at == words.size - 1 or not is_article(word) { kept.push(word) }
  }

  kept
}

// A word may be shortened, but a number may not: "1" doesn't begin "10".
fn begins_word(typed: Str, word: Str) -> Bool {
  rest = word.strip_prefix(typed) else return false
  ends_in_digit = typed.bytes.last() is some(last) and last.is_digit()
  not (ends_in_digit and rest.bytes.any(byte => byte.is_digit()))
}

// As in "floor -1", "2.5", "a/c" and "children's".
fn belongs_to_word(before: [Char], mark: Char, after: [Char]) -> Bool {
  size_before = before.size - 1 - (before.find_last_where(ends_word) else -1)
  size_after = after.find_where(ends_word) else after.size
  if size_after == 0 { return false }
  if size_before == 0 { return mark == '-' and after[0].is_digit() }
  if unicode.category(mark) is :dash_punctuation { return false }
  if before[before.size - 1].is_digit() and after[0].is_digit() { return true }
  size_after == 1 and (size_before == 1 or mark is '\'' | '’')
}

fn ends_word(char: Char) -> Bool { char.is_space() or is_mark(char) }

// Other symbols, such as ♿ and €, are like letters.
fn is_mark(char: Char) -> Bool {
  unicode.category(char).label.starts_with("P") or unicode.category(char) is :math_symbol
}
