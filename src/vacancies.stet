// The names that a folder still has room for, which its entries may be slips for.
import ./findings { Obligation }
import ./sparse { SparseLine }

// Room for another entry. It needs one if it's unmet.
pub data Vacancy {
  wanted: Wanted,
  is_unmet: Bool,
  has_placeholder: Bool,
  // the lines of the choices around it that picked another alternative
  lost_choices: List<Int> = [],
}

pub type Wanted = name(Obligation) | any_of(Box<SparseLine>)

// A sparse line's has the values of the enclosing folders, and none of its own.
pub fn Vacancy.obligation(self) -> read Obligation {
  match @wanted {
    :name(obligation) => obligation
    :any_of(line) => line.unfilled
  }
}
