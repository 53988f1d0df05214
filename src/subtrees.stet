// A set of folders, with all that's below them. A path is written as `net/http`, or `.` for the
// top.

// With `sizes`, a path is looked up once for each size of root, and not for each of its levels.
pub type Subtrees { roots: Set<List<u8>> = Set(), sizes: Set<Size> = Set() }
  claim every root in @roots { @sizes.has(root.size) }

pub spec fn is_within(path: [u8], root: [u8]) -> Bool {
  root == ".".bytes or (root.is_prefix_of(path) and (path.get(root.size) else '/') == '/')
}

pub spec fn Subtrees.has_root(self, root: List<u8>) -> Bool { @roots.has(root) }

pub fn Subtrees.new() -> Subtrees { Subtrees {} }

pub fn Subtrees.is_empty(self) -> Bool {
  claim result == every root: List<u8> { not @has_root(root) }

  @roots.is_empty()
}

pub fn Subtrees.add(edit self, root: Str) {
  claim every each: List<u8> {
    @has_root(each) == ((old self).has_root(each) or each == root.bytes)
  }

  @roots.add(root.bytes)
  @sizes.add(root.size)
}

pub fn Subtrees.covers(self, path: Str) -> Bool {
  claim result == any root: List<u8> { @has_root(root) and is_within(path.bytes, root) }

  @roots.has(".".bytes) or @sizes.any(size => {
    (size == path.size or path.get(size) == '/') and @roots.has(path.bytes[..size])
  })
}

test "a root covers itself and what's below it, and not a neighbor that starts alike" {
  var set = Subtrees.new()
  set.add("a/net")
  set.add("b")
  expect ["a/net", "a/net/http", "b/é"].all(path => set.covers(path))
  expect not [".", "a", "a/network", "é", "net"].any(path => set.covers(path))
  set.add(".")
  expect set.covers(".") and set.covers("a")
}
