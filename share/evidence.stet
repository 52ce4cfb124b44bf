// Why a candidate was ruled out.

pub table Evidence | label: Str {
  wing_length      | "Wing length"
  wing_formula     | "Wing formula"
  tail             | "Tail"
  bill             | "Bill"
  mass             | "Mass and fat"
  plumage          | "Plumage"
  feather_wear     | "Feather wear"
  molt_limit       | "Molt limit"
  skull            | "Skull"
  soft_parts       | "Eye, mouth or legs"
  season           | "Season and range"
  other            | "Something else"
}

pub type Reason = Text
  where not it.is_blank() and it.char_count() <= 2_000, "Give a reason of up to 2,000 characters."

pub type Note = Text where it.char_count() <= 2_000, "Keep it to 2,000 characters."
