// A name can be typed in many ways that read the same. A phone curls an apostrophe, and a paste can
// bring a no-break space or an invisible character.
import unicode

table plain_mark(c: Char) -> Char {
  '‘' or '’' or 'ʼ' or '´' or '`' or '′' => '\''
  '‐' or '‑' or '‒' or '–' or '—' or '−' => '-'
  else                                   => c
}

// For matching what was typed with other text, as in a search. It has single spaces, nothing
// invisible, and ASCII's apostrophe and hyphen.
pub fn as_it_reads(typed: Str) -> Text {
  var visible = ""
  for c in typed.chars {
    if not unicode.is_default_ignorable(c) { visible.push_char(plain_mark(c)) }
  }

  unicode.words(visible).join(" ")
}

// Two people's names have the same key if they read the same, apart from case.
pub fn person_key(typed: Str) -> Text { unicode.name_key(as_it_reads(typed)) }

// The part of a name that tells one species from another, which is all but its apostrophes,
// hyphens, spaces and invisible characters.
pub fn species_letters(typed: Str) -> Text {
  claim utf8_chars(result) == letters_of(typed)

  var kept = ""
  for c in typed.chars {
    is_mark = c.is_space() or plain_mark(c) is '\'' | '-'
    if not is_mark and not unicode.is_default_ignorable(c) { kept.push_char(c) }
  }

  kept
}

// Two names are of one species if they have the same key.
pub fn species_key(typed: Str) -> Text { unicode.name_key(species_letters(typed)) }

spec fn letters_of(name: Str) -> [Int] { utf8_chars(name).filter(c => not is_ignored(c)) }

spec fn is_ignored(code: Int) -> Bool {
  Char.of(code) is some(c)
    and (c is '\'' | '‘' | '’' | 'ʼ' | '´' | '`' | '′' | '-' | '‐' | '‑' | '‒' | '–' | '—' | '−'
      or c.is_space()
      or unicode.is_default_ignorable(c))
}

// Names that differ only in apostrophes, hyphens or spaces are of one species.
pub proof fn marks_never_count(a: Str, b: Str) {
  claim if letters_of(a) == letters_of(b) { species_key(a) == species_key(b) }

  proof unicode.utf8_round_trips_text(species_letters(a))
  proof unicode.utf8_round_trips_text(species_letters(b))
}
