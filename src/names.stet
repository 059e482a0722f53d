// Numbers that stand for the names of regions, districts, facilities and items, so that cells are
// small and quick to compare. A number only means something within one run.

pub type Name = distinct u32

pub type Names { numbers: Map<Text, Name> }

pub fn Names.new() -> Names { Names { numbers: Map() } }

// Returns the number for `text`, giving it a new one if it has none.
pub fn Names.intern(edit self, text: Str) -> Name {
  next = Name(u32(@numbers.size))
  @numbers.get_or_insert(text, next)
}

pub fn Names.text(self, name: Name) -> Str { @numbers.key_at(Int(u32(name))) }

test "a text keeps its number" {
  var names = Names.new()
  north = names.intern("North")
  expect names.intern("South") != north
  expect names.intern("North") == north
  expect names.text(north) == "North"
}
