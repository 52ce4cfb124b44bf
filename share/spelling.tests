test "a species' letters lack just what reads as an apostrophe, a hyphen, a space or nothing" {
  for code in 0..0xE1000 {
    c = Char.of(code) else continue
    is_ignored = as_it_reads("a{c}b") is "a'b" | "a-b" | "a b" | "ab"
    expect species_letters("a{c}b") == if is_ignored { "ab" } else { "a{c}b" }
  }
}
