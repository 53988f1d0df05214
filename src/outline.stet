// Reads a layout's text as nested lines of words, without knowing what they mean.
import scan
import ./pattern { Part, Pattern }

// Something wrong with the layout itself.
pub data Mistake { line: Int, message: Text }

// `text` is the word as it's written, with any quotes, so a quoted word never equals a keyword.
// `**/` and `{dir**}/` are deep, and have the patterns `*` and `{dir}`.
pub data Word { text: Text, pattern: Pattern, ends_in_slash: Bool, is_deep: Bool = false }

pub data Line { number: Int, words: List<Word>, children: List<Line> = [] }
  where not words.is_empty()

pub fn Line.mistake(self, message: Str) -> Mistake { Mistake { line: @number, message } }

// Whether the line has just these words.
pub fn Line.says(self, phrase: Str) -> Bool { @words.map(word => word.text).join(" ") == phrase }

data FlatLine { indent: Size, line: Line }

pub fn read(text: Str) -> List<Line> {
  var flat = Deque<FlatLine>()
  for index, source in text.trim_prefix("\u{feff}").lines() {
    number = index + 1
    words = read_words(source, number)
    if words.is_empty() { continue }

    indent = source.skip(0, " ")
    if source[indent] == '\t' {
      fail Mistake { line: number, message: "indent with spaces only" }
    }

    flat.push_back(FlatLine { indent, line: Line { number, words } })
  }

  nest(edit flat, min_indent: 0)
}

// Removes the leading lines that are indented at least that far, and nests them.
fn nest(edit flat: Deque<FlatLine>, min_indent: Int) -> List<Line> {
  var lines = List<Line>()
  indent = flat.first()?.indent else return lines
  while flat.first() is some(next) and next.indent >= min_indent {
    if next.indent != indent {
      fail next.line.mistake("this lines up with no line above it")
    }

    var line = copy next.line
    _ = flat.pop_front()
    line.children = nest(edit flat, indent + 1)
    lines.push(line)
  }

  lines
}

const blanks = ascii_set(" \t")
const word_enders = ascii_set(" \t/")
const special = ascii_set(" \t/*?\{}\"'")
const placeholder_chars = ascii_set_where(c => c is 'a'..='z' | 'A'..='Z' | '0'..='9' | '_' | '-')

fn read_words(source: Str, line: Int) -> List<Word> {
  var input = scan.new(source), words = List<Word>()
  loop {
    input.skip_while(blanks)
    if input.is_at_end() or input.eat("#") { return words }
    deep = if words.is_empty() { read_deep_word(edit input) } else { none }
    words.push(deep else read_word(edit input, line))
  }
}

// Reads nothing unless the whole word is deep.
fn read_deep_word(edit input: scan.Scanner) -> Word? {
  var ahead = copy input
  text = ahead.eat_until_one_of(blanks)
  part: Part = if text == "**/" { :any_run } else { :placeholder(try path_placeholder(text)) }
  _ = input.eat(text)
  Word { text, pattern: Pattern { parts: [part] }, ends_in_slash: true, is_deep: true }
}

// Returns the `dir` of `{dir**}/`.
fn path_placeholder(word: Str) -> Str? {
  name = try word.strip_prefix("\{")?.strip_suffix("**}/")
  if name != "" and name.skip(0, placeholder_chars) == name.size { name } else { none }
}

fn read_word(edit input: scan.Scanner, line: Int) -> Word {
  start = input.offset()
  var pattern = Pattern {}
  while input.peek_byte() is some(byte) and not word_enders.has(byte) {
    pattern.add(read_part(edit input, line))
  }

  ends_in_slash = input.eat("/")
  if input.peek_byte() is some(byte) and not blanks.has(byte) { fail slash_in_name(line) }
  if pattern.parts.is_empty() or pattern.exact_name() is some("" | "." | "..") {
    fail Mistake { line, message: "no entry can have this name" }
  }

  Word { text: input.text_since(start), pattern, ends_in_slash }
}

fn read_part(edit input: scan.Scanner, line: Int) -> Part {
  if input.eat("**") { fail stray_stars(line) }
  if input.eat("*") { return :any_run }
  if input.eat("?") { return :any_char }
  if input.eat("}") { fail Mistake { line, message: "this } closes nothing" } }

  if input.eat("\{") {
    name = input.eat_while(placeholder_chars)
    if input.eat("**") { fail stray_stars(line) }
    if name.is_empty() or not input.eat("}") {
      fail Mistake { line, message: "a placeholder is letters, digits, _ or -, between braces" }
    }

    return :placeholder(name)
  }

  for quote in ["\"", "'"] {
    if not input.eat(quote) { continue }
    quoted = input.eat_until_text(quote)
    if not input.eat(quote) { fail Mistake { line, message: "a quote isn't closed" } }
    if quoted.has('/') { fail slash_in_name(line) }
    return :literal(quoted)
  }

  text = input.eat_until_one_of(special)
  if text.chars.first_where(c => "{c}".is_blank()) is some(blank) {
    code = Int(blank).hex(4).upper_ascii()
    fail Mistake { line, message: "U+{code} isn't a plain space, so a name with it needs quotes" }
  }

  :literal(text)
}

fn slash_in_name(line: Int) -> Mistake {
  Mistake { line, message: "a name can't have a / in it, so indent each level on its own line" }
}

fn stray_stars(line: Int) -> Mistake {
  Mistake { line, message: `** is only for the whole name of a folder line, as in **/ or {dir**}/` }
}
