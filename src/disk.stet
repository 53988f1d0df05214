// The real tree. Folders are opened from the top's handle, so no link is followed, even one that's
// swapped in during the check.
import io
import system { FileKind }
import unix { FileInfo }
import ./tree { Entry, Kind, Listing, Tree }

// `denied` stands for a top that exists, but that this user can't open.
pub type DiskTree = opened(Trail) | denied

// The top, and some of the folders on the way to the last one that was listed. Without those, each
// folder of a deep tree would take a step for every level above it.
type Trail { stops: List<Stop> }
data Stop { path: Text, folder: io.Folder }

// To keep every level open would run out of file descriptors.
const levels_between_stops = 32

pub fn open(top: Path) -> DiskTree {
  folder = io.Folder.open_to_read(top) catch io.Error { reason: :denied, .. } { return :denied }
  fail_if_deleted(folder)
  :opened(Trail { stops: [Stop { path: "", folder }] })
}

pub DiskTree is Tree {
  fn list(edit self, path: Str) -> Tree.list {
    :opened(trail) = edit self else return :ok(unreadable(:denied))
    entries = trail.read(path) catch e { return :ok(unreadable(e.reason)) }
    :ok(:entries(entries))
  }
}

fn unreadable(reason: system.FsError) -> Listing {
  :unreadable(match reason {
    // The folder above listed it as a folder a moment ago.
    :missing | :not_folder | :link => "it changed during the check"
    :other => "the system reported an error"  // The library's words for this are about writes.
    else => "{reason.error()}"
  })
}

fn Trail.read(edit self, path: Str) -> List<Entry> {
  @stops.retain(stop => path.starts_with(stop.path))
  nearest = @stops.last() else panic("the top is on the way to every folder")
  rest = path[nearest.path.size..]
  if rest.is_empty() { return read_entries(nearest.folder) }

  folder = nearest.folder.subfolder(rest.trim_suffix("/"))
  entries = read_entries(folder)
  if rest.count("/") >= levels_between_stops { @stops.push(Stop { path, folder }) }
  entries
}

// The kinds come with the listing, so this needs no call for each entry.
fn read_entries(folder: io.Folder) -> List<Entry> {
  listed = match FileInfo.read_folder(folder.handle) {
    :ok(listed) => listed
    :failed(reason) => fail folder.error("", reason)
  }

  if listed.is_empty() { fail_if_deleted(folder) }

  var entries = List<Entry>()
  for entry in listed {
    name = system.decode_file_name(entry.name)
    kind = kind_of(entry.kind) else look_up_kind(folder, name)
    entries.push(Entry { name, kind })
  }

  entries
}

// Linux lists a deleted folder as an empty one, and still opens it if it's the working folder.
fn fail_if_deleted(folder: io.Folder) {
  // The count of links is the second choice, since some file systems make it up.
  is_deleted = match FileInfo.real_path_of(folder.handle) {
    :ok(_) => false
    :failed(:missing) => true
    :failed(_) => match FileInfo.stat_of(folder.handle) {
      :ok(metadata) => metadata.links == 0
      :failed(reason) => fail folder.error("", reason)
    }
  }

  if is_deleted { fail folder.error("", :missing) }
}

// Some file systems leave the kinds out of a listing.
fn look_up_kind(folder: io.Folder, name: Str) -> Kind {
  stat = folder.stat(name) else fail folder.error(name, :missing)
  kind_of(stat.kind) else fail folder.error(name, :unsupported)
}

table kind_of(kind: FileKind) -> Kind? {
  :file                         => :file
  :folder                       => :folder
  :link                         => :link
  :pipe                         => :pipe
  :socket                       => :socket
  :char_device or :block_device => :device
  :unknown                      => none
}
