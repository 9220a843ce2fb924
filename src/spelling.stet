// Splits a feature into words, in the same way whether it's listed or typed, and compares them.
import unicode

const small_words = ["a", "an", "and", "on", "or", "the", "with"]

// Ignores case, and splits at spaces and punctuation.
pub fn plain_words(text: Str) -> List<Text> {
  chars = unicode.fold_full(unicode.nfc(text)).char_list()
  var spaced = ""
  for at, char in chars {
    is_kept = not is_mark(char) or belongs_to_word(chars[..at], char, chars[at + 1..])
    spaced.push_char(if is_kept { char } else { ' ' })
  }

  unicode.words(spaced).map(word => copy word)
}

pub fn is_small(word: Str) -> Bool { small_words.any(small => small == word) }

pub fn are_all_small(words: [Text]) -> Bool { words.all(word => is_small(word)) }

pub fn without_small_start(words: [Text]) -> [Text] {
  words[words.find_where(word => not is_small(word)) else words.size..]
}

pub fn is_article(word: Str) -> Bool { word is "a" | "an" | "the" }

// An article at either end may tell one name from another, as in "a wing" and "type a".
pub fn without_inner_articles(words: [Text]) -> List<Text> {
  var kept = List<Text>()
  for at, word in words {
    if at == 0 or at == words.size - 1 or not is_article(word) { kept.push(word) }
  }

  kept
}

// A name has a phrase in its words `start..end`, of which the last may be longer than was typed.
pub data Fit { start: Size, end: Size, is_shortened: Bool }

// Either may have an article between two words that the other doesn't.
pub fn fits(phrase: [Text], name: [Text]) -> List<Fit> {
  last = phrase.last() else return []
  var found = List<Fit>()
  for start in 0..name.size {
    var matched = 0
    for at in start..name.size {
      if matched < phrase.size - 1 and phrase[matched] == name[at] {
        matched += 1
        while matched < phrase.size - 1 and is_article(phrase[matched]) { matched += 1 }
        continue
      }

      if matched == phrase.size - 1 and begins_word(last, name[at]) {
        found.push(Fit { start, end: at + 1, is_shortened: last != name[at] })
      }

      if matched == 0 or not is_article(name[at]) { break }
    }
  }

  found
}

// This and `begins` compare single words first, since that rules out most names quickly.
pub fn is_whole(phrase: [Text], name: [Text]) -> Bool {
  phrase.first() == name.first()
    and phrase.last() == name.last()
    and without_inner_articles(phrase) == without_inner_articles(name)
}

pub fn begins(phrase: [Text], name: [Text]) -> Bool {
  ([typed, ..], [listed, ..]) = (phrase, name) else return false
  listed.starts_with(typed) and fits(phrase, name).any(fit => fit.start == 0)
}

// A word may be shortened, but a number may not: "1" doesn't begin "10".
fn begins_word(typed: Str, word: Str) -> Bool {
  rest = word.strip_prefix(typed) else return false
  ends_in_digit = typed.bytes.last() is some(last) and last.is_digit()
  not (ends_in_digit and rest.bytes.any(byte => byte.is_digit()))
}

// As in "floor -1", "2.5", "a/c" and "children's".
fn belongs_to_word(before: [Char], mark: Char, after: [Char]) -> Bool {
  size_before = before.size - 1 - (before.find_last_where(ends_word) else -1)
  size_after = after.find_where(ends_word) else after.size
  if size_after == 0 { return false }
  if size_before == 0 { return mark == '-' and after[0].is_digit() }
  if unicode.category(mark) is :dash_punctuation { return false }
  if before[before.size - 1].is_digit() and after[0].is_digit() { return true }
  size_after == 1 and (size_before == 1 or mark is '\'' | '’')
}

fn ends_word(char: Char) -> Bool { char.is_space() or is_mark(char) }

// Other symbols, such as ♿ and €, are like letters.
fn is_mark(char: Char) -> Bool {
  unicode.category(char).label.starts_with("P") or unicode.category(char) is :math_symbol
}
