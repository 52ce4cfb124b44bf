test "a bare name lacks just what a plain one shows as an apostrophe, a hyphen, a space or nothing" {
  for code in 0..0xE1000 {
    c = Char.of(code) else continue
    is_ignored = plain("a{c}b") is "a'b" | "a-b" | "a b" | "ab"
    expect bare("a{c}b") == if is_ignored { "ab" } else { "a{c}b" }
  }
}
