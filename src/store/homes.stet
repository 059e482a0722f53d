// Where a store is. Its path can come to lead to another folder at any moment, so a command keeps
// to the folder that it began in.
import io
import ../store { Problem }

// A store's path, and the folder that it led to when the command began, if there was one. That's
// kept open, so no other folder can be given its identity.
pub type Home { pub readonly path: Path, first: io.Folder? }

pub fn Home.new(take path: Path) -> Home {
  first: io.Folder? = io.Folder.open_to_read(path) catch _ { none }  // Opening it again says why.
  Home { path, first }
}

pub fn Home.open(self) -> OpenHome {
  folder = io.Folder.open_to_edit(@path) catch e {
    if e.reason is not :missing | :not_folder { fail e }
    fail if @first is none { Problem.not_a_store } else { Problem.replaced }
  }

  if @first is some(first) and not is_same(first.stat(), folder.stat()) { fail Problem.replaced }
  OpenHome { path: @path, folder }
}

pub type OpenHome { pub readonly path: Path, pub readonly folder: io.Folder }

pub fn OpenHome.is_still_at_its_path(self) -> Bool { is_same(io.stat(@path), @folder.stat()) }

fn is_same(one: io.Stat?, other: io.Stat?) -> Bool {
  one is some(first) and other is some(second) and first.is_same_file(second)
}

// An open folder follows no links, so a file that's one is read by its path.
pub fn OpenHome.read(self, name: Str) -> List<u8> {
  @folder.read(name) catch io.Error { reason: :link, .. } { io.read("{@path}/{name}") }
}

pub fn OpenHome.read_unless_missing(self, name: Str) -> List<u8>? {
  @read(name) catch e {
    if e.reason is :missing { return none }
    fail Problem.disk(e)
  }
}

pub fn OpenHome.stat(self, name: Str) -> io.Stat? {
  stat = try @folder.stat(name)
  if stat.kind is :link { io.stat("{@path}/{name}") } else { stat }
}
