// Splits text into the terms that a search compares.

import unicode

// Two terms are the same if their keys are. `start` and `end` are its bytes in the text.
pub data Term { key: Text, start: Size, end: Size } where start < end

type Role =
  | run    // A letter or a digit, which makes one term with those around it.
  | alone  // A letter of a script that has no spaces between its words.
  | mark   // It goes with whatever is before it.
  | separator

pub fn find_terms(text: Str) -> List<Term> {
  claim every a in 0..result.size {
    every b in a + 1..result.size { result[a].end <= result[b].start }
  }

  var terms = List<Term>(), rest = text
  loop {
    decreases rest.size

    here = unicode.split_prefix_where(rest, char => role_of(char) is :mark | :separator).1
    rest = here
    first = role_of(rest.next_char() else break)
    (tail, after) = unicode.split_prefix_where(rest, char => goes_on(first, role_of(char)))
    rest = after

    // Soft hyphens at its end may be another word, which the term doesn't touch.
    hyphens = unicode.split_suffix_where(tail, char => char == '\u{ad}').1
    start = text.size - here.size
    end = text.size - rest.size - hyphens.size
    terms.push(Term { key: key_of(here.first_bytes(end - start)), start, end })
  }

  terms
}

fn goes_on(first: Role, next: Role) -> Bool { next == :mark or (first == :run and next == :run) }

fn role_of(char: Char) -> Role {
  match char {
    'a'..='z' | 'A'..='Z' | '0'..='9' => :run
    '\0'..='\u{7f}' => :separator
    '\u{ad}' => :mark  // A soft hyphen.

    // Unicode gives these letters no script, since the Japanese ones share them.
    '〆' | '〱'..='〵' | '〼' | 'ー' | 'ｰ' => :alone
    'ﾞ' | 'ﾟ' => :mark

    _ if unicode.is_letter(char) => if unicode.script(char) is :han | :hiragana | :katakana
        | :thai {
      :alone
    } else {
      :run
    }
    _ if unicode.is_digit(char) => :run
    _ if unicode.category(char) is :nonspacing_mark | :spacing_mark | :enclosing_mark => :mark
    else => :separator
  }
}

// This is Unicode's canonical caseless match, of the term without its soft hyphens.
fn key_of(term: Str) -> Text {
  if term.bytes.is_ascii() { return term.lower_ascii() }

  unicode.nfd(unicode.fold_full(unicode.nfd(term.replace("\u{ad}", ""))))
}
