import ./helpers { points, sprite_of }

test "a pixel that's added, removed or recolored has changed" {
  changed = changed_pixels(sprite_of(".#2\n#..\n..3"), sprite_of("#.2\n1..\n..4"))
  expect changed == points([(0, 0), (1, 0), (2, 2)])
}

test "the frame is centered on the points, and stops at the grid's edge" {
  expect frame_around(points([(10, 20), (29, 25)]), 48) == Frame { left: 8, top: 11, size: 24 }
  expect frame_around(points([(47, 0)]), 48) == Frame { left: 36, top: 0, size: 12 }
  expect frame_around(points([(0, 0), (15, 3)]), 16) == Frame { left: 0, top: 0, size: 16 }
  expect frame_around([], 32) == Frame { left: 0, top: 0, size: 32 }
}
