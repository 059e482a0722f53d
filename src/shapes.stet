// The ways that a month's counts can be broken down: by a level of place, and by item or not.
import ./names { Name }

pub table Level | depth: Int {
  nation        | 0
  region        | 1
  district      | 2
  facility      | 3
}

// A place carries the places above it, so whatever retains districts also retains regions.
pub type Place = nation | region(Name) | district(Name, Name) | facility(Name, Name, Name)

pub fn Place.level(self) -> Level {
  match self {
    :nation => :nation
    :region(_) => :region
    :district(_, _) => :district
    :facility(_, _, _) => :facility
  }
}

// The names of the region, the district and the facility, as far as this place has them.
pub fn Place.path(self) -> List<Name> {
  match self {
    :nation => []
    :region(region) => [region]
    :district(region, district) => [region, district]
    :facility(region, district, facility) => [region, district, facility]
  }
}

pub fn Place.from_path(path: [Name]) -> Place? {
  match path {
    [] => :nation
    [region] => :region(region)
    [region, district] => :district(region, district)
    [region, district, facility] => :facility(region, district, facility)
    else => none
  }
}

// Returns the place at `level` that this one is in, or this one if it's no finer than `level`.
pub fn Place.widened_to(self, level: Level) -> Place {
  match (level, self) {
    (:nation, _) => :nation
    (:region, :district(region, _)) | (:region, :facility(region, _, _)) => :region(region)
    (:district, :facility(region, district, _)) => :district(region, district)
    else => self
  }
}

pub spec fn Place.contains(self, other: Place) -> Bool {
  match (self, other) {
    (:nation, _) => true
    (:region(a), :region(b)) | (:region(a), :district(b, _)) | (:region(a), :facility(b, _, _)) =>
      a == b
    (:district(a, x), :district(b, y)) | (:district(a, x), :facility(b, y, _)) => a == b and x == y
    else => self == other
  }
}

// What a cell counts. The facilities that reported anything can't be added up from those that
// reported each item, so `all_items` has cells of its own.
pub type Subject = roster | all_items | item(Name)

pub data Key { place: Place, subject: Subject }

// The breakdowns that a file retains, or that a question needs.
pub data Shape { level: Level, by_item: Bool }

// The shape of a sealed batch, and of a file of differences.
pub const finest = Shape { level: :facility, by_item: true }

// Every shape but the finest, which the batch already has.
pub fn summary_shapes() -> List<Shape> {
  all = Level.all.flat_map(level => [false, true].map(by_item => Shape { level, by_item }))
  all.filter(shape => shape != finest)
}

pub fn Shape.name(self) -> Text {
  if @by_item { "{@level.name}-item" } else { "{@level.name}" }
}

pub fn Shape.retains(self, needed: Shape) -> Bool {
  claim if result {
    every key: Key {
      if needed.can_tell(key) { @can_tell(key) }
    }
  }

  // No shape is passed over that could have answered.
  claim result or any key: Key { needed.can_tell(key) and not @can_tell(key) }

  spec name = Name(0)
  spec hardest = Key {
    place: Place.facility(name, name, name).widened_to(needed.level),
    subject: if needed.by_item { :item(name) } else { :all_items },
  }

  prove needed.can_tell(hardest)
  @level.depth >= needed.level.depth and (@by_item or not needed.by_item)
}

pub fn Shape.keeps(self, subject: Subject) -> Bool { @by_item or subject is not :item(_) }

// Whether cells of this shape are fine enough to give the total for `key`.
pub spec fn Shape.can_tell(self, key: Key) -> Bool {
  key.place.level().depth <= @level.depth and (@by_item or key.subject is :roster | :all_items)
}

test "a shape retains coarser places, and items only if it has them" {
  districts = Shape { level: :district, by_item: false }
  expect districts.retains(districts)
  expect districts.retains(Shape { level: :region, by_item: false })
  expect not districts.retains(Shape { level: :facility, by_item: false })
  expect not districts.retains(Shape { level: :nation, by_item: true })
}

test "the finest shape retains every other" (shape: Shape) { expect finest.retains(shape) }
