// A set of values that can be found in a name without trying each of them.

// With `sizes`, only the pieces of a name that are as long as some value are looked up.
pub type ValueSet {
  pub readonly values: Set<Text> = Set(),  // in the order in which they were added
  pub readonly sizes: List<Size> = [],     // in bytes
}
  claim every value in @values { @sizes.has(value.size) }

pub fn ValueSet.new() -> ValueSet { ValueSet {} }

pub fn ValueSet.add(edit self, value: Str) {
  @sizes.push_unique(value.size)
  @values.add(value)
}

pub fn ValueSet.positions(self) -> List<Size> {
  claim every position in 0..@values.size { result.has(position) }

  var all = List<Size>()
  for position in 0..@values.size { all.push(position) }
  all
}
