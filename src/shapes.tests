const slot = Shape { width: 380, height: 80, depth: 640 }

test "a parcel fits exactly, and on any side" {
  expect slot.fits_in(slot)
  expect Shape { width: 640, height: 380, depth: 80 }.fits_in(slot)
  expect not Shape { width: 380, height: 81, depth: 640 }.fits_in(slot)
}

test "a small volume isn't enough to fit" {
  cube = Shape { width: 100, height: 100, depth: 100 }
  expect cube.volume() < slot.volume() and not cube.fits_in(slot)
}

test "the largest shape has an exact volume" {
  side = u32.max_value()
  expect Shape { width: side, height: side, depth: side }.volume()
    == 79_228_162_458_924_105_385_300_197_375
}
