// The tree that's being checked.

pub table Kind | noun: Str {
  file         | "file"
  folder       | "folder"
  link         | "link"
  pipe         | "named pipe"
  socket       | "socket"
  device       | "device"
}
