// The sizes of parcels and compartments.

// The sides of a box, in millimeters.
pub data Shape { width: u32, height: u32, depth: u32 }

pub fn Shape.volume(self) -> i128 {
  claim result == @width * @height * @depth

  i128(@width) * i128(@height) * i128(@depth)
}

// Says whether this box goes into a space, when it may be turned onto any side.
pub fn Shape.fits_in(self, space: Shape) -> Bool {
  claim result
    == (goes_in(@width, @height, @depth, space)
      or goes_in(@width, @depth, @height, space)
      or goes_in(@height, @width, @depth, space)
      or goes_in(@height, @depth, @width, space)
      or goes_in(@depth, @width, @height, space)
      or goes_in(@depth, @height, @width, space))

  (short, middle, long) = @sorted_sides()
  (short_room, middle_room, long_room) = space.sorted_sides()
  short <= short_room and middle <= middle_room and long <= long_room
}

spec fn goes_in(width: Int, height: Int, depth: Int, space: Shape) -> Bool {
  width <= space.width and height <= space.height and depth <= space.depth
}

fn Shape.sorted_sides(self) -> (u32, u32, u32) {
  low = min(@width, @height)
  high = max(@width, @height)
  (min(low, @depth), max(low, min(high, @depth)), max(high, @depth))
}
