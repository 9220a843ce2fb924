// Cuts the words of an item, which is what's between two commas or semicolons, into phrases that
// each ask for one thing. There are three rules:
//
// 1. A phrase starts after any small words, unless they begin a listed name.
// 2. It runs on for as long as its words fit a feature, but never parts a negation from the word
//    that it denies.
// 3. A run that's only part of a name gives words back, so as not to break up another name.
import ./catalog { Catalog }
import ./negation { begins_with_denial, is_negation, trailing_negation }
import ./spelling { are_all_small, is_article, is_small }

pub type Phrase =
  | wanted(List<Text>)
  | unwanted(List<Text>)  // the words after a negation
  | unknown(Text)         // a word that fits nothing

pub fn cut(catalog: Catalog, item: [Text]) -> List<Phrase> {
  var found = List<Phrase>(), rest = from_next_phrase(catalog, item)
  while not rest.is_empty() {
    (phrase, after) = first_phrase(catalog, rest)
    found.push(phrase)
    rest = from_next_phrase(catalog, after)
  }

  found
}

// Returns the phrase that the words begin with, and the words that are left.
fn first_phrase(catalog: Catalog, words: [Text]) -> (Phrase, [Text]) {
  // A negation with nothing after it is an ordinary word.
  negated = if is_negation(words[0]) { from_next_phrase(catalog, words[1..]) } else { [] }
  if negated.is_empty() {
    end = end_of_phrase(catalog, words, run => catalog.can_have(run))
    if end == 0 { return (:unknown(words[0]), words[1..]) }
    return (:wanted(words[..end]), words[end..])
  }

  end = end_of_phrase(catalog, negated, run => catalog.can_avoid(run))
  if end > 0 { return (:unwanted(negated[..end]), negated[end..]) }

  // A negation is dropped along with a word that fits nothing. But of two negations, just the first
  // is dropped, or "no no smoking" would leave a wish for smoking.
  if begins_with_denial(negated) { return (:unknown(words[0]), negated) }
  (:unknown(negated[0]), negated[1..])
}

// Rule 1. Returns no words if they're all skipped.
pub fn from_next_phrase(catalog: Catalog, words: [Text]) -> [Text] {
  for start, word in words {
    if not is_small(word) or begins_listed_name(catalog, words[start..]) { return words[start..] }
  }

  []
}

// Whether the small words at the start belong to a name, as in "on site parking". They do if it's
// typed whole. If it's only begun, that has to be past its small words, and to break up no whole
// name, so "a sea view" doesn't begin "a seating area". A name that has only small words has to end
// the item.
fn begins_listed_name(catalog: Catalog, words: [Text]) -> Bool {
  if are_all_small(words) { return catalog.is_listed(words) }
  end = end_of_run(words, run => catalog.has_name_beginning(run))
  not are_all_small(words[..end])
    and (catalog.is_listed(words[..end]) or not breaks_up_whole_name(catalog, words, end))
}

// Rules 2 and 3. Returns 0 if not even the first word fits. A run that ends the item has no other
// name to make way for.
fn end_of_phrase(catalog: Catalog, words: [Text], fits: fn([Text]) -> Bool) -> Int {
  run_end = end_of_run(words, fits)
  if are_all_small(words[run_end..]) { return run_end }
  end_of_whole_name(catalog, words, run_end)
    else start_of_next_name(catalog, words, run_end)
    else run_end
}

// Rule 2. An article doesn't stop a run, since the word after it may fit. Leaving a negation to the
// word that follows keeps the "no" of "sofa no smoking" from beginning "sofa nook".
fn end_of_run(words: [Text], fits: fn([Text]) -> Bool) -> Int {
  var end = 0
  for at, word in words {
    if fits(words[..=at]) { end = at + 1 } else if at == 0 or not is_article(word) { break }
  }

  if are_all_small(words[end..]) { end } else { trailing_negation(words[..end]) else end }
}

// Rule 3, first choice. The phrase is the longest whole name that the run begins with, so long as
// the run's other words are small or are part of the next whole name. So "king with a bathtub" ends
// after "king", even if "king with sofa" is listed too.
fn end_of_whole_name(catalog: Catalog, words: [Text], run_end: Int) -> Int? {
  for end in reverse 1..=run_end {
    if not catalog.is_listed(words[..end]) { continue }
    if are_all_small(words[end..run_end]) { return end }
    if breaks_up_whole_name(catalog, words[end..], run_end - end) { return end }
  }

  none
}

// Rule 3, second choice. Small words that end the run are left to a listed name that they begin. So
// "king a wing" ends after "king", even if that only fits "king accessible".
fn start_of_next_name(catalog: Catalog, words: [Text], run_end: Int) -> Int? {
  for start in 1..run_end {
    if are_all_small(words[start..run_end]) and begins_listed_name(catalog, words[start..]) {
      return start
    }
  }

  none
}

// Whether the words begin with a whole name, perhaps after small words, that goes on past `end`.
fn breaks_up_whole_name(catalog: Catalog, words: [Text], end: Int) -> Bool {
  for start, word in words[..end] {
    for name_end in end + 1..=words.size {
      if catalog.is_whole_name(words[start..name_end]) { return true }
    }

    if not is_small(word) { break }
  }

  false
}
