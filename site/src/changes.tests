import ./grid { square }
import ./helpers { points, sprite_of }

test "a pixel that's added, removed or recolored has changed" {
  changed = changed_pixels(sprite_of(".#2\n#..\n..3").picture(), sprite_of("#.2\n1..\n..4"))
  expect changed == points([(0, 0), (1, 0), (2, 2)])
}

test "the frame is centered on the points, and stops at the grid's edge" {
  expect frame_around(points([(10, 20), (29, 25)]), square(48))
    == Frame { left: 8, top: 11, width: 24, height: 24 }
  expect frame_around(points([(47, 0)]), square(48))
    == Frame { left: 36, top: 0, width: 12, height: 12 }
  expect frame_around(points([(0, 0), (15, 3)]), square(16))
    == Frame { left: 0, top: 0, width: 16, height: 16 }
  expect frame_around([], square(32)) == Frame { left: 0, top: 0, width: 32, height: 32 }
}

test "on a narrow grid, the frame is cut to fit" {
  expect frame_around(points([(2, 30), (3, 49)]), Grid { width: 5, height: 64 })
    == Frame { left: 0, top: 28, width: 5, height: 24 }
  expect frame_around(points([(63, 0)]), Grid { width: 64, height: 1 })
    == Frame { left: 52, top: 0, width: 12, height: 1 }
}
