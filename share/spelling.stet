// A name can be typed in many ways that read the same. A phone curls an apostrophe, and a paste can
// bring a no-break space or an invisible character.
import unicode

table plain_mark(c: Char) -> Char {
  '‘' or '’' or 'ʼ' or '´' or '`' or '′' => '\''
  '‐' or '‑' or '‒' or '–' or '—' or '−' => '-'
  else                                   => c
}

// Returns the name with single spaces, nothing invisible, and ASCII's apostrophe and hyphen.
pub fn plain(typed: Str) -> Text {
  var visible = ""
  for c in typed.chars {
    if not unicode.is_default_ignorable(c) { visible.push_char(plain_mark(c)) }
  }

  unicode.words(visible).join(" ")
}

// Two people's names have the same key if they read the same, apart from case.
pub fn key(typed: Str) -> Text { unicode.name_key(plain(typed)) }

// Returns the name with no apostrophe, hyphen or space of any kind, and nothing invisible.
pub fn bare(typed: Str) -> Text {
  claim utf8_chars(result) == letters_of(typed)

  var kept = ""
  for c in typed.chars {
    is_mark = c.is_space() or plain_mark(c) is '\'' | '-'
    if not is_mark and not unicode.is_default_ignorable(c) { kept.push_char(c) }
  }

  kept
}

// Two names are of one species if they have the same key.
pub fn species_key(typed: Str) -> Text { unicode.name_key(bare(typed)) }

spec fn letters_of(name: Str) -> [Int] { utf8_chars(name).filter(c => not is_ignored(c)) }

spec fn is_ignored(code: Int) -> Bool {
  Char.of(code) is some(c)
    and (c is '\'' | '‘' | '’' | 'ʼ' | '´' | '`' | '′' | '-' | '‐' | '‑' | '‒' | '–' | '—' | '−'
      or c.is_space()
      or unicode.is_default_ignorable(c))
}

// Names that differ only in apostrophes, hyphens or spaces are of one species.
pub proof fn marks_never_count(a: Str, b: Str) {
  claim if letters_of(a) == letters_of(b) { species_key(a) == species_key(b) }

  proof unicode.utf8_round_trips_text(bare(a))
  proof unicode.utf8_round_trips_text(bare(b))
}
