// Random small layouts and trees, with so few names that they often overlap.
import random { Rng }

pub const placeholders: List<Text> = [`{x}`, `{y}`, `{z}`]

// Whatever one of the patterns captures from one of the names is one of the names too.
// `paths` has the placeholders that a deep line can have, with none for `**/`.
data Vocabulary { names: List<Text>, patterns: List<Text>, paths: List<Text?> = [] }

const varied = Vocabulary {
  names: ["a", "b", "a.c", "b.c", "a-b", "b-a"],
  patterns: [
    "a",
    "b",
    "a.c",
    "*",
    "*.c",
    "?",
    `{x}`,
    `{x}`,
    `{y}`,
    `{y}`,
    `{x}.c`,
    `{y}*.c`,
    `{x}-{y}`,
    `{y}-{x}`,
    `{z}`,
    `{y}-{z}`,
    `{z}-{x}`,
  ],
}

// Here a name often fits a line for several values.
const ambiguous = Vocabulary {
  names: ["a", "b", "a-b", "b-a", "a-b-a", "b-a-b", "a-b-a-b"],
  patterns: ["a", "*", `{x}`, `{y}`, `{x}-*`, `*{x}*`, `{y}*`, `{x}-{y}`, `{x}-{y}*`, `{y}-{z}`],
}

// Here a third of the lines are deep. With fewer names, two subtrees often have the same paths.
const nested = Vocabulary {
  names: ["a", "b", "a.c", "b.c"],
  patterns: ["a", "b", "a.c", "*", "*.c", `{x}`, `{x}`, `{y}`, `{x}.c`, `{x}.c`, `{y}.c`, `{x}*`],
  paths: [none, none, `{d}`, `{d}`, `{d}`, `{d}`, `{e}`],
}

// Here one value's file is often close to another's name. These names are only the values.
const lookalike = Vocabulary {
  names: [
    "api", "app", "api-v2", "worker1", "worker2", "eu", "us", "ue", "v2-eu", "v2-us", "v2-ue",
    "v2_eu",
  ],
  patterns: [
    "*.c",
    "api-us.c",
    `{x}-*.c`,
    `{x}_*.c`,
    `{x}*.c`,
    `{x}-eu.c`,
    `*-{y}.c`,
    `{x}-{y}.c`,
    `{x}-{y}*.c`,
    `{x}-{z}.c`,
  ],
}

const filters: List<Text> = ["a", "*.c", "b*"]

pub table Quantity | words: Str   | least: Int | most: Int {
  one              | "exactly 1"  | 1          | 1
  optional         | "optional"   | 0          | 1
  plenty           | "at least 1" | 1          | 99
  whatever         | "at least 0" | 0          | 99
  forbidden        | "forbidden"  | 0          | 0
}

pub data Named {
  id: Int,
  pattern: Text,
  is_folder: Bool,
  quantity: Quantity,
  exception: Text?,
  inside: Block?,
}

pub data Deep { id: Int, placeholder: Text?, exception: Text?, inside: Block }

pub type Item = named(Named) | one_of(List<List<Item>>) | deep(Deep)
pub data Block { items: List<Item>, is_open: Bool, ignored: Text? }

// `homes` has the id of the first line with each placeholder.
pub data Sample {
  top: Block,
  homes: Map<Text, Int>,
  has_choice: Bool,
  names: List<Text>,
  paths: List<Text>,
}

pub fn Sample.folders(self) -> List<Text> { @paths.filter(path => path.ends_with("/")) }

// The tree as `FakeTree` takes it, where the folders whose paths have this ending can't be read.
pub fn Sample.with_closed(self, ending: Str) -> Text {
  closed = @folders().filter(path => path.ends_with(ending)).map(path => "{path}!")
  (@paths + closed).join(" ")
}

// Each style of sample, and how many seeds a test of it can afford.
pub table Batch | size: Int {
  varied        | 8000
  ambiguous     | 3000
  nested        | 3000
  mirrors       | 1000
  lookalikes    | 2000
}

pub fn Batch.sample(self, seed: Int) -> Sample {
  match self {
    :varied => make(u64(seed), varied)
    :ambiguous => make(u64(seed), ambiguous)
    :nested => make(u64(seed), nested)
    :mirrors => make_mirrors(u64(seed))
    :lookalikes => make_lookalikes(u64(seed))
  }
}

data Maker {
  rng: Rng,
  vocabulary: Vocabulary,
  next_id: Int = 0,
  homes: Map<Text, Int> = Map(),
  retired: Set<Text> = Set(),  // the placeholders of alternatives that have ended
  has_choice: Bool = false,
  choice_odds: Int = 10,  // One item in this many is a choice.
  in_deep: Bool = false,
}

fn make(seed: u64, vocabulary: Vocabulary) -> Sample {
  var maker = Maker { rng: random.new(seed), vocabulary }
  top = maker.block(depth: 0, in_choice: false)
  paths = maker.paths("", depth: 0)
  Sample { top, homes: maker.homes, has_choice: maker.has_choice, names: vocabulary.names, paths }
}

// The folders x/ and y/ give the values, and one or two lines say which files d/ holds.
fn make_lookalikes(seed: u64) -> Sample {
  var maker = Maker { rng: random.new(seed), vocabulary: lookalike, choice_odds: 3 }
  var items: List<Item> = [maker.source("x"), maker.source("y")]
  for _ in 0..=maker.rng.below(2) {
    inside = maker.block(depth: 1, in_choice: false)
    items.push(maker.plain("d", inside))
  }

  var paths: List<Text> = ["d/", "x/", "y/", "y/eu", "y/us"]
  for value in lookalike.names[..5] {
    if maker.rng.below(4) > 0 { paths.push("x/{value}") }
    for ending in ["-eu", "-us", "-ue", "_eu"] {
      if maker.rng.below(3) == 0 { paths.push("d/{value}{ending}.c") }
    }
  }

  top = Block { items, is_open: false, ignored: none }
  Sample { top, homes: maker.homes, has_choice: maker.has_choice, names: lookalike.names, paths }
}

// The paths in s/ and s2/ are mirrored in t/ and u/, which have most of the same entries.
fn make_mirrors(seed: u64) -> Sample {
  var maker = Maker { rng: random.new(seed), vocabulary: nested }
  var items = List<Item>()
  for name in ["s*", "t", "u"] {
    // Sometimes each folder that a line matches has its own paths, or its own mirror.
    outer = if maker.rng.below(4) == 0 { some(maker.folder_line()) } else { none }
    var inner: Item = :deep(maker.deep_with(`{d}`, depth: 1, in_choice: false))
    if outer is some(line) {
      inner = :named(Named { ..line, inside: maker.holding(inner) })
    }

    items.push(maker.plain(name, maker.holding(inner)))
  }

  shared = maker.paths("", depth: 1)
  var paths = List<Text>()
  for top in ["s/", "s2/", "t/", "u/"] {
    dropped = shared.filter(_ => maker.rng.below(8) == 0)
    kept = shared.filter(path => not dropped.any(each => path.starts_with(each)))
    paths.push(top)
    paths.append(kept.map(path => top + path))
  }

  top = Block { items, is_open: false, ignored: none }
  Sample { top, homes: maker.homes, has_choice: maker.has_choice, names: nested.names, paths }
}

fn Maker.holding(edit self, take item: Item) -> Block {
  Block { items: [item], is_open: @rng.below(2) == 0, ignored: none }
}

fn Maker.folder_line(edit self) -> Named {
  line = @named(depth: 2, in_choice: false)
  Named { ..line, is_folder: true, quantity: :whatever }
}

// A folder whose files are the values of the placeholder with its name.
fn Maker.source(edit self, name: Str) -> Item {
  line = @plain("\{{name}}", none)
  @homes["\{{name}}"] = @next_id
  @plain(name, Block { items: [line], is_open: false, ignored: none })
}

// A line for any number of entries, which are folders if they have an inside.
fn Maker.plain(edit self, pattern: Str, take inside: Block?) -> Item {
  @next_id += 1
  is_folder = inside is not none
  :named(Named { id: @next_id, pattern, is_folder, quantity: :whatever, exception: none, inside })
}

fn Maker.block(edit self, depth: Int, in_choice: Bool) -> Block {
  Block { items: @items(depth, in_choice), is_open: @rng.below(3) == 0, ignored: @filter() }
}

fn Maker.filter(edit self, odds: Int = 8) -> Text? {
  if @rng.below(odds) == 0 { filters[@rng.below(filters.size)] } else { none }
}

fn Maker.items(edit self, depth: Int, in_choice: Bool) -> List<Item> {
  var items = List<Item>()
  for _ in 0..=@rng.below(if in_choice { 2 } else { 3 }) {
    if @rng.below(if in_choice { 10 } else { @choice_odds }) == 0 {
      @has_choice = true
      var options: List<List<Item>> = [@alternative(depth), @alternative(depth)]
      if not in_choice and @rng.below(3) == 0 { options.push(@alternative(depth)) }
      items.push(:one_of(options))
    } else if not @vocabulary.paths.is_empty() and not @in_deep and @rng.below(3) == 0 {
      items.push(:deep(@deep(depth, in_choice)))
    } else {
      items.push(:named(@named(depth, in_choice)))
    }
  }

  items
}

fn Maker.alternative(edit self, depth: Int) -> List<Item> {
  outer = @homes.keys()
  items = @items(depth, in_choice: true)
  @retired.extend(@homes.keys().filter(each => not outer.has(each)))
  items
}

fn Maker.deep(edit self, depth: Int, in_choice: Bool) -> Deep {
  placeholder = copy @vocabulary.paths[@rng.below(@vocabulary.paths.size)]
  if placeholder is some(name) and @retired.has(name) { return @deep(depth, in_choice) }
  @deep_with(placeholder, depth, in_choice)
}

fn Maker.deep_with(edit self, placeholder: Text?, depth: Int, in_choice: Bool) -> Deep {
  @next_id += 1
  id = copy @next_id
  if placeholder is some(name) and not @homes.has(name) { @homes[name] = id }

  @in_deep = true
  inside = if @rng.below(5) == 0 { @ban() } else { @block(depth, in_choice) }
  @in_deep = false
  Deep { id, placeholder, exception: @filter(), inside }
}

fn Maker.ban(edit self) -> Block {
  known = @homes.keys().filter(each => placeholders.has(each) and not @retired.has(each))
  patterns = filters + known
  @next_id += 1
  line = Named {
    id: @next_id,
    pattern: patterns[@rng.below(patterns.size)],
    is_folder: @rng.below(2) == 0,
    quantity: :forbidden,
    exception: @filter(),
    inside: none,
  }

  Block { items: [:named(line)], is_open: false, ignored: @filter(odds: 2) }
}

fn Maker.named(edit self, depth: Int, in_choice: Bool) -> Named {
  pattern = @vocabulary.patterns[@rng.below(@vocabulary.patterns.size)]
  quantity = Quantity.all[@rng.below(Quantity.all.size)]
  fresh = placeholders.filter(each => pattern.contains(each) and not @homes.has(each))

  // The parser refuses a forbidden line that captures, and the use of what an alternative captured.
  is_retired = @retired.any(each => pattern.contains(each))
  if is_retired or (quantity == :forbidden and not fresh.is_empty()) {
    return @named(depth, in_choice)
  }

  @next_id += 1
  id = copy @next_id
  for each in fresh { @homes[each] = id }

  is_folder = not pattern.ends_with(".c") and @rng.below(4) > 0
  has_inside = is_folder and quantity != :forbidden and depth < 2 and @rng.below(4) > 0
  inside = if has_inside { some(@block(depth + 1, in_choice)) } else { none }
  Named { id, pattern, is_folder, quantity, exception: @filter(), inside }
}

fn Maker.paths(edit self, folder: Str, depth: Int) -> List<Text> {
  var paths = List<Text>()
  for name in copy @vocabulary.names {
    if @rng.below(2) == 0 { continue }
    if depth < 3 and @rng.below(6) < if name.ends_with(".c") { 1 } else { 5 } {
      paths.push("{folder}{name}/")
      paths.append(@paths("{folder}{name}/", depth + 1))
    } else {
      paths.push("{folder}{name}")
    }
  }

  paths
}

pub fn Block.text(self, indent: Str = "") -> Text {
  ignore = if @ignored is some(filter) { "{indent}ignore {filter}\n" } else { "" }
  ignore + items_text(@items, indent) + if @is_open { "{indent}...\n" } else { "" }
}

fn except(exception: Text?) -> Text {
  if exception is some(filter) { " except {filter}" } else { "" }
}

fn items_text(items: [Item], indent: Str) -> Text {
  var text = ""
  for item in items {
    match item {
      :named(line) => {
        slash = if line.is_folder { "/" } else { "" }
        text.add("{indent}{line.pattern}{slash} {line.quantity.words}{except(line.exception)}\n")
        if line.inside is some(inside) { text.add(inside.text(indent + " ")) }
      }
      :deep(line) => {
        name = if line.placeholder is some(each) { each.replace("}", "**}") } else { "**" }
        text.add("{indent}{name}/{except(line.exception)}\n{line.inside.text(indent + " ")}")
      }
      :one_of(options) => {
        text.add("{indent}one of\n")
        for option in options {
          text.add("{indent} all of\n{items_text(option, indent + "  ")}")
        }
      }
    }
  }

  text
}
