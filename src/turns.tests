import system { FakeDisk }
import unix

with Fs, Disk, FileInfo, FileControl = FakeDisk.new()

test "the end of the line is just past its last command, whatever gaps it has" (places: List<u16>) {
  io.make_folders("db")
  others = io.Folder.open_to_read("db")
  for place in places {
    hold(others, place)
    hold(others, line_size + place)
  }

  expect end_of_line(io.Folder.open_to_read("db"))
    == (places.max().map(last => Int(last) + 1) else 0)
}
