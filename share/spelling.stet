// A name can be typed in many ways that read the same. A phone curls an apostrophe, and a paste can
// bring a no-break space or an invisible character.
import unicode

// Returns the name with single spaces, nothing invisible, and ASCII's apostrophe and hyphen.
pub fn plain(typed: Str) -> Text {
  var visible = ""
  for c in typed.chars {
    match c {
      '‘' | '’' | 'ʼ' | '´' | '`' | '′' => visible.push('\'')
      '‐' | '‑' | '‒' | '–' | '—' | '−' => visible.push('-')
      else => if not unicode.is_default_ignorable(c) { visible.push_char(c) }
    }
  }

  unicode.words(visible).join(" ")
}

// Two names have the same key if they read the same, apart from case.
pub fn key(typed: Str) -> Text { unicode.name_key(plain(typed)) }
