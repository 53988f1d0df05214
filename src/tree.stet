// The tree that's being checked.

pub table Kind | noun: Str {
  file         | "file"
  folder       | "folder"
  link         | "link"
  pipe         | "named pipe"
  socket       | "socket"
  device       | "device"
}

pub data Entry { name: Text, kind: Kind }

// A folder is either read whole or not at all.
pub type Listing = entries(List<Entry>) | unreadable(reason: Text)

// `path` is "" for the top, and otherwise names with a slash after each, as in "a/b/".
pub port Tree {
  list(path: Str) within forever -> Listing
}

pub fn list(path: Str) -> Listing {
  match Tree.list(path) {
    :ok(:entries(entries)) => :entries(entries.sorted_by(entry => entry.name[..]))
    :ok(:unreadable(reason)) => :unreadable(reason)
    :timed_out | :canceled | :malformed => :unreadable("the system didn't answer")
  }
}
