// Decides where each commuter stands. Everyone has a lane of their own, for their ribbon to fall
// in, and a large crowd takes the lanes in turn on several steps of the pavement.
import ./frame
import ./glass { Tint }
import ./shapes { Point, point }

// The room that a commuter and their name need, at a scale of 1.
pub const figure_width: F64 = 112
pub const figure_height: F64 = 335
pub const plate_height: F64 = 46

pub const top: F64 = 1870
pub const bottom: F64 = 2325
const breadth: F64 = 750

// How far the lanes may reach on each side of the window's middle.
pub const half_breadth: F64 = breadth / 2

pub type Count = Size where it > 0

// Row 0 is the front one, and `front_lane` is in it.
pub data Places { people: Count, rows: Count, front_lane: Size }

// Chooses the number of rows that makes the figures largest. The one whom the elephant watches is
// in front, so that their words can be underfoot.
pub fn arrange(people: Count, watched: Size?) -> Places {
  var best = Places { people, rows: 1, front_lane: watched else 0 }
  while best.rows < people {
    deeper = Places { ..best, rows: best.rows + 1 }
    if deeper.scale() <= best.scale() { break }
    best = deeper
  }

  best
}

// A figure is as wide as one lane for each row, so the outer ones need some room to spare.
pub fn Places.lane_width(self) -> F64 { min(breadth / F64(@people + @rows - 1), 190) }

pub fn Places.room(self) -> F64 { @lane_width() * F64(@rows) }

pub fn Places.row_height(self) -> F64 { (bottom - top) / F64(@rows) }

pub fn Places.scale(self) -> F64 {
  min(@room() / figure_width, @row_height() / (figure_height + plate_height))
}

pub fn Places.row(self, lane: Size) -> Int { (lane - @front_lane).floor_mod(@rows) }

// The height of a row's step.
pub fn Places.ground(self, row: Int) -> F64 {
  bottom - F64(row) * @row_height() - plate_height * @scale()
}

pub fn Places.feet(self, lane: Size) -> Point {
  from_middle = F64(lane) - F64(@people - 1) / 2
  point(frame.middle + from_middle * @lane_width(), @ground(@row(lane)))
}

// The point that is `height` above a commuter's feet, at a scale of 1.
pub fn Places.above(self, lane: Size, height: F64) -> Point {
  @feet(lane) - point(0, height * @scale())
}

// The color that a commuter shares with their ribbon. In a great crowd, neighbors share one too,
// since fine threads of every color would blend into gray.
pub fn Places.jewel(self, lane: Size) -> Tint {
  band = if @people > 45 { @people.ceil_div(18) } else { 1 }
  glass.jewels[lane / band % glass.jewels.size]
}
