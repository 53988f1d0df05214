import file_details
import system { FakeDisk }

fn small_disk() -> FakeDisk {
  var disk = FakeDisk.new()
  disk.files["top/a/b"] = []
  disk
}

with Fs, Disk, FileInfo, FileControl = small_disk()

test "a kind that the listing leaves out is looked up" with Tree = open("top") {
  FileInfo.read_folder.answer_next(:ok([unix.Entry { name: "a".bytes, kind: :unknown }]))
  expect tree.list("") == :entries([Entry { name: "a", kind: :folder }])
}

test "a failed listing isn't an empty one" with Tree = open("top") {
  FileInfo.read_folder.answer_next(:failed(each(:other, :denied, :too_large, :missing)))
  expect tree.list("a/") is :unreadable(_)
}

test "a failing disk is described as a failed read" with Tree = open("top") {
  FileInfo.read_folder.answer_next(:failed(:other))
  expect tree.list("a/") == :unreadable("the system reported an error")
}

test "a folder that's removed during the check is unreadable" with Tree = open("top") {
  io.remove_tree("top/a")
  expect tree.list("a/") == :unreadable("it changed during the check")
}

test "a link that's swapped in for a folder isn't followed" with Tree = open("top") {
  io.rename("top/a", "elsewhere")
  file_details.make_symlink("../elsewhere", "top/a")
  expect tree.list("a/") == :unreadable("it changed during the check")
}

test "an entry that's gone before its kind is looked up leaves the folder unreadable"
    with Tree = open("top") {
  FileInfo.read_folder.answer_next(:ok([unix.Entry { name: "gone".bytes, kind: :unknown }]))
  expect tree.list("") == :unreadable("it changed during the check")
}

test "deep branches whose names start alike keep their own entries" with Tree = open("top") {
  trunk = "d/".repeat(each(0, 20, levels_between_stops - 1, levels_between_stops))
  below = "d/".repeat(2 * levels_between_stops)
  top = io.Folder.open_to_edit("top")
  for name in ["x", "xx"] { top.make_folders("{trunk}{name}/{below}{name}") }

  for name in ["x", "xx", "x"] {
    var path = ""
    for level in "{trunk}{name}/{below}".trim_suffix("/").split('/') {
      path.add("{level}/")
      expect tree.list(path) is :entries(_)
    }

    expect tree.list(path) == :entries([Entry { name, kind: :folder }])
  }
}

test "only a regular file is a file, and only a folder is a folder" {
  kinds: List<FileKind> = [:file, :folder, :link, :pipe, :socket, :char_device, :block_device]
  expect kinds.map(kind_of) == [:file, :folder, :link, :pipe, :socket, :device, :device]
}

// Any other folder is opened anew each time that it's listed.
test "a folder that's held open is empty while it exists, and unreadable once it's deleted" {
  path = each("", "d/".repeat(levels_between_stops))
  above = io.Folder.open_to_edit(".")
  name = "empty/{path}".trim_suffix("/")
  above.make_folders(name)
  with Tree = open("empty") {
    expect tree.list(path) == :entries([])
    above.remove(name)
    if each(false, true) { above.make_folders("{name}/new") }
    if each(false, true) { FileInfo.real_path_of.answer_next(:failed(:unsupported)) }
    expect tree.list(path) == :unreadable("it changed during the check")
  }
}
