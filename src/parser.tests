import system
import server/scenarios { CommandResult }
import ./helpers { all_words, is_within }
import ./main { expect_run, refusal }
import ./outline { Mistake }

fn first_rule_in(contents: Contents) -> Rule {
  :rule(rule) = contents.clauses[0] else panic("it starts with a rule")
  rule
}

fn first_rule(text: Str) -> Rule { first_rule_in(parse(text).top) }
fn count_of(text: Str) -> Text { first_rule(text).count.describe() }

expect first_rule("a").kind == Kind.file
expect first_rule("a/").kind == Kind.folder
expect first_rule("a link optional").kind == Kind.link
expect first_rule("a any").kind == none

expect count_of("a") == "exactly 1"
expect count_of("*.md") == "at least 0"
expect count_of(`{name}.md`) == "at least 0"
expect count_of("a optional") == "at most 1"
expect count_of("a forbidden") == "exactly 0"
expect count_of("a* exactly 2") == "exactly 2"
expect count_of("a* at least 2") == "at least 2"
expect count_of("a*/ at most 3") == "at most 3"
expect count_of("a* 2 to 3") == "2 to 3"

test "a name is required once its placeholders have values" {
  inner = first_rule("\{a}/\n  \{a}.md").contents else panic("the folder has contents")
  expect first_rule_in(inner).count == Count { least: 1, most: 1 }
}

expect first_rule("a/").contents is none
expect parse("a\n...").top.is_open
expect not parse(`"..."`).top.is_open

test "a line that makes no sense is refused" {
  line = each(
    "read me",
    "one of",
    "all of\n  a",
    "ignore",
    "* except",
    `* except {a}`,
    "a/ link",
    `{a}.bak forbidden`,
    "a exactly 2",
    "a* 3 to 2",
    "a* exactly -1",
    "a* exactly 99999999999999999999",
    "a* exactly 9223372036854775807",
    "a/ forbidden\n  b",
  )

  expect parse("first\n{line}") fails Mistake { line: 2, .. }
}

expect parse("file\n  a") fails Mistake { line: 2, .. }
expect parse("...\n  a") fails Mistake { line: 2, .. }
expect parse("one of\n  ignore a") fails Mistake { line: 2, .. }
expect parse("one of\n  ...") fails Mistake { line: 2, .. }
expect parse("one of\n  all of") fails Mistake { line: 2, .. }

test "what an alternative captures can't be used after it" {
  expect parse("one of\n  \{a}.c\n  b\n\{a}.h") fails Mistake { line: 4, .. }
  expect parse("one of\n  one of\n    \{a}.c\n\{a}.h") fails Mistake { line: 4, .. }
}

const every_feature = `
  ignore .git/ '*'  # comment
  {a}-?/ 1 to 2 except é*
    one of
      "x y" link
      all of
        {a}.c optional
    ...
  `

test "a damaged layout is read or refused, and never panics" (position: u16, new_byte: u8?) {
  var damaged = copy every_feature.bytes
  index = Int(position) % damaged.size
  if new_byte is some(byte) { damaged[index] = byte } else { damaged.truncate(index) }
  _ = parse(system.decode_file_name(damaged)) catch mistake {
    expect 1 <= mistake.line <= 8
    return
  }
}

test "a count after except isn't taken for a name" {
  expect parse("*.pem except public.pem forbidden") fails Mistake { line: 1, .. }
}

const kinds: List<Text> = ["", "link", "any"]

const counts: List<Text> = [
  "", "optional", "forbidden", "exactly 2", "at least 2", "at most 2", "2 to 3",
]

test "a line's phrases mean the same in any order, or else the line is refused" {
  phrases: List<Text> = [each(kinds), each(counts), each("", "except a", "except a b/")]
  order = each([0, 2, 1], [1, 0, 2], [1, 2, 0], [2, 0, 1], [2, 1, 0])
  meant = first_rule("* {phrases.join(" ")}")
  read = first_rule("* {order.map(at => copy phrases[at]).join(" ")}") catch _ { return }
  expect read == meant
}

test "ignore doesn't take a phrase of the language for names" {
  phrase = each(kinds[1..] + counts[1..] + ["except a"])
  expect parse("ignore *.log {phrase}") fails Mistake { line: 1, .. }
}

test "a keyword is a name in quotes, or with a slash" {
  word = each("link", "any", "optional", "forbidden", "exactly", "at", "to", "except")
  names = "'{word}' {word}/"
  filters = each(first_rule("* except {names}").exceptions, parse("ignore {names}").top.ignored)
  expect filters.size == 2 and filters.all(filter => filter.pattern.fits(word))
}

test "** is only the whole name of a folder line" {
  line = each(
    "**",
    "** any",
    "a**/",
    "**a/",
    "***/",
    "**/a",
    "**//",
    `""**/`,
    "*/ except **/",
    "**/ except **/",
    "ignore **/",
  ).replace("**", each("**", `{dir**}`))

  expect parse("first\n{line}\n a") fails Mistake { line: 2, .. }
}

test "a deep line has no count, has lines under it, and isn't under another" {
  name = each("**/", `{dir**}/`)
  for count in counts[1..] {
    expect parse("first\n{name} {count}\n a") fails Mistake { line: 2, .. }
  }

  expect parse("first\n{name}\nlast") fails Mistake { line: 2, .. }
  expect parse("{name}\n {name}\n  a") fails Mistake { line: 2, .. }
  expect parse("**/\n one of\n  a/\n   {name}\n    a") fails Mistake { line: 4, .. }
  expect parse("{name}\t# note\n a\n{name} except b\n a").top.clauses.size == 2
}

expect first_rule(`"**"/`).pattern.exact_name() == "**"
expect first_rule(`"{dir**}"/`).pattern.exact_name() == `{dir**}`

test "a placeholder for paths has a name and two stars" {
  name = each(`{**}/`, `{dir*}/`, `{dir***}/`, `{**dir}/`, `{a.b**}/`, `{a}{b**}/`, `{dir}**/`)
  expect parse("first\n{name}\n a") fails Mistake { line: 2, .. }
}

test "a placeholder isn't written both with and without stars" {
  (first, second) = each((`{dir}/`, `{dir**}/`), (`{dir**}/`, `{dir}/`))
  expect parse("{first}\n a\n{second}\n a") fails Mistake { line: 3, .. }
  expect parse("{first}\n {second}\n  a") fails Mistake { line: 2, .. }
  expect parse("one of\n {first}\n  a\n {second}\n  a") fails Mistake { line: 4, .. }
}

fn mistake_in(layout: Str) -> Mistake? {
  _ = parse(layout) catch mistake { return mistake }
  none
}

fn is_refused(layout: Str) -> Bool { mistake_in(layout) is not none }

test "two placeholders are refused exactly when they're a slip apart" {
  (start, end) = each(("x", ""), ("", "yz"), ("X-", "_3"))
  names = all_words(["a", "b", "A", "1", "2"], 3).map(word => start + word + end)
  for first in names {
    for second in names {
      is_slip = first.replace("1", "").replace("2", "") != second.replace("1", "").replace("2", "")
        and max(first.size, second.size) >= 4
        and is_within(first.lower_ascii(), second.lower_ascii(), 1)
      expect (first, second, is_refused("\{{first}}\n\{{second}}")) == (first, second, is_slip)
    }
  }
}

test "a slip is refused wherever the two placeholders are" {
  (layout, line) = each(
    ("\{ONE}-\{TWO}", 1),
    ("\{ONE}/\n \{TWO}", 2),
    ("a/\n \{ONE}\n\{other}\n\{ONE}.md\n\{TWO}.md\n\{TWO}.txt", 5),
    ("\{ONE}\n\{TWO}.bak forbidden", 2),
    ("one of\n \{ONE}\n \{TWO}", 3),
    ("one of\n \{ONE}\n a\n\{TWO}", 4),
    ("\{ONE**}/\n \{TWO}", 2),
    ("\{ONE}\n\{TWO**}/\n a", 2),
  )

  (one, two) = each(("unit", "uni"), ("dir", "dirs"), ("Team", "taem"))
  mistake = mistake_in(layout.replace("ONE", one).replace("TWO", two))
  expect mistake?.line == line
  expect [one, two].all(name => mistake?.message.contains("\{{name}}") == true)
}

test "stars don't add to a placeholder's length, and a quoted name isn't a placeholder" {
  expect not is_refused("\{dir**}/\n \{Dir}")
  expect not is_refused("\{service}\n'\{servce}' # \{servic}")
}

// The rest run the real main, and expect all that it prints.

fn slip(line: Int, later: Str, earlier: Str, earlier_line: Int) -> CommandResult {
  refusal(
    "line {line} of the layout: \{{later}} is too close to \{{earlier}} on line {earlier_line}, "
      + "so spell them alike or further apart"
  )
}

test "** under another is refused" with scenarios {
  layout = `
    **/
      docs/ optional
        **/
          *.md
    `
  files = "src/app.py"
  message = `line 3 of the layout: a line with ** can't be under another`
  expect_run(layout, files, refusal(message))
}

test "a placeholder with and without stars is refused" with scenarios {
  layout = `
    src/
      {dir**}/
        *.py
    docs/
      {dir}.md
    `
  files = "src/app.py"
  message =
    `line 5 of the layout: {dir} is written with ** on line 2, and can't be written both ways`
  expect_run(layout, files, refusal(message))
}

test "a misspelled placeholder is refused" with scenarios {
  layout = `
    services/
      {service}/
        README.md
    tests/
      {servce}/
        test_*.py at least 1
    `
  files = "services/api/README.md services/billing/README.md tests/api/test_a.py"
  expect_run(layout, files, slip(5, "servce", "service", 2))
}

test "a placeholder for paths is refused if only its case differs" with scenarios {
  layout = "src/\n  \{Dirs**}/\n    \{unit}.py\ntests/\n  \{dirs**}/\n    test_\{unit}.py\n"
  expect_run(layout, "src/a.py tests/test_a.py", slip(5, "dirs", "Dirs", 2))
}

test "the later of two close placeholders is refused where it's first written" with scenarios {
  layout = "users/\n  \{uesr}.json\nkeys/\n  \{user}.pub\nhomes/\n  \{user}/\n"
  files = "users/ann.json users/bob.json keys/ann.pub homes/ann/profile"
  expect_run(layout, files, slip(4, "user", "uesr", 2))
}

test "placeholders may be numbered, short or two edits apart" with scenarios {
  layout = `
    pairs/
      {part1}-{part2}.txt
    releases/
      v{major}.{minor}.md
    routes/
      {src}-{svc}.conf
    `
  expect_run(layout, "pairs/a-b.txt releases/v1.2.md routes/web-api.conf", CommandResult {})
}

test "a placeholder that an alternative captures is refused outside it" with scenarios {
  layout = `
    one of
      {unit}.c
      main.go
    {unit}.md
    `
  files = "a.c a.md"
  reason = "is captured in an alternative, on line 2, and has no value outside it"
  expect_run(layout, files, refusal("line 4 of the layout: \{unit} {reason}"))
}

test "placeholders that are the same without their digits may be a swap apart" with scenarios {
  layout = `
    hosts/
      {ipv4}.conf
    old/
      {ip4v}.conf
    `
  files = "hosts/10.0.0.1.conf old/10.0.0.2.conf"
  expect_run(layout, files, CommandResult {})
}
