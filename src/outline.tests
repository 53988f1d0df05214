fn shape(lines: [Line]) -> Text {
  lines
    .map(line => {
      words = line.words.map(word => word.text).join("+")
      if line.children.is_empty() { words } else { "{words}({shape(line.children)})" }
    })
    .join(" ")
}

fn parts_of(source: Str) -> List<Part> { read(source)[0].words[0].pattern.parts }

expect shape(read("a/\n  b x\n  c/\n      d\ne")) == "a/(b+x c/(d)) e"
expect shape(read("\u{feff}# note\r\n\r\na#b # note\r\n\t# note\r\n")) == "a#b"
expect shape(read("  a\n  b")) == "a b"
expect read("").is_empty()

expect parts_of(`a?{x}*`) == [:literal("a"), :any_char, :placeholder("x"), :any_run]
expect parts_of(`"a *"'{"}'b`) == [:literal(`a *{"}b`)]
expect read(`"a b"/`)[0].words[0].ends_in_slash
expect read("one   of")[0].says("one of")
expect not read(`"one" of`)[0].says("one of")

test "a bad word is refused with its line" {
  word = each("a/b", "/", "/a", `"a/b"`, "..", "./", `""`, "**", "\{}", "\{a", "\{a,b}", "a}", "'a")
  expect read("first\n{word}") fails Mistake { line: 2, .. }
}

expect read("a/\n\tb") fails Mistake { line: 2, .. }
expect read("a/\n    b\n  c") fails Mistake { line: 3, .. }
expect read("  a\nb") fails Mistake { line: 2, .. }

test "a no-break space doesn't make a count part of the name" {
  expect read("*.pem\u{a0}forbidden") fails Mistake { line: 1, .. }
}

// Every character that shows as a gap or as nothing, but doesn't separate words or lines.
fn odd_blanks() -> List<Text> {
  var found = List<Text>()
  for code in 0..0x10000 {
    c = Char.of(u32(code)) else continue
    if "{c}".is_blank() and c is not ' ' | '\t' | '\n' { found.push("{c}") }
  }

  found
}

test "a blank is only ever part of a name in quotes" {
  for blank in odd_blanks() {
    for line in ["{blank}a", "a{blank}b", "*{blank} b", "a {blank} b", "'a'{blank}/"] {
      expect read("first\n{line}") fails Mistake { line: 2, .. }
    }

    expect parts_of("'a{blank}b' # {blank}") == [:literal("a{blank}b")]
  }
}
