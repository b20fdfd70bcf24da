import ./grid { square }
import ./helpers { grays, points, sprite_of, text_of }
import ./palette { Preset }
import ./sprite { Role }

fn softened(text: Str, scene: Scene = :light) -> Text {
  var sprite = sprite_of(text)
  soften(edit sprite, Point { x: 0, y: 0 }, scene)
  text_of(sprite)
}

test "each step gets an in-between gray on both of its sides" {
  expect softened("##5555\n55##55\n5555##") == "##3555\n53##35\n5553##"
}

test "a longer run gets a longer taper, which fades" {
  expect softened("####5555\n5555####") == "####3455\n5543####"
}

test "a taper is never longer than four" {
  steps = "#{"5".repeat(12)}\n5{"#".repeat(12)}"
  expect softened(steps).lines()[0] == "#334455555555"
}

// The run of eight tapers as 3344, and the run of four as 34.
test "where two tapers share a pixel, the stronger one colors it" {
  runs = each(["5########", "5####5555"], ["5####5555", "5########"])
  var sprite = sprite_of("{runs[0]}\n#55555555\n{runs[1]}")
  soften(edit sprite, Point { x: 0, y: 1 }, :light)
  expect text_of(sprite).lines()[1] == "#33445555"
}

test "upright steps are softened like level ones" {
  expect softened("#5\n#5\n5#\n5#") == "#5..\n#3..\n3#..\n5#.."
}

test "only the line that was clicked is softened, and not one of another color that it meets" {
  var sprite = sprite_of("##555555\n55##5555\n55555555\n55555555\n##555555\n55##5555")
  sprite.stamp(points([(4, 2), (5, 2), (6, 3), (7, 3)]), Pixel { ink: 2, role: :line })
  soften(edit sprite, Point { x: 0, y: 0 }, :light)
  expect sprite.points().filter(at => sprite.at(at).role == :soft) == points([(2, 0), (1, 1)])
}

test "a light line is softened toward a dark scene, and not toward a light one" {
  var sprite = Sprite(square(4), grays)
  sprite.stamp(points([(0, 0), (1, 0), (2, 1), (3, 1)]), Pixel { ink: 5, role: :line })
  soften(edit sprite, Point { x: 0, y: 0 }, :light)
  expect text_of(sprite) == "##..\n..##"
  soften(edit sprite, Point { x: 0, y: 0 }, :dark)
  expect text_of(sprite) == "##3.\n.3##"
}

test "an arch is softened under both of its ends" {
  expect softened("##5555555##\n55#######55").lines()[0] == "##3455543##"
}

test "diagonals, level lines and square corners are left alone" {
  crisp = each("#555\n5#55\n55#5", "####\n5555", "#555\n#555\n#555\n####")
  expect softened(crisp) == crisp
}

test "beside clear pixels, it depends on the scene" {
  expect softened("##..\n..##", scene: :light) == "##3.\n.3##"
  expect softened("##..\n..##", scene: :unknown) == "##..\n..##"
}

test "nothing changes if the palette has no color between the line and its ground" {
  expect softened("##22\n22##") == "##22\n22##"

  var sprite = sprite_of("##55\n55##").converted_to(Preset.newsprint.palette())
  soften(edit sprite, Point { x: 0, y: 0 }, :light)
  expect text_of(sprite) == "##22\n22##"
}

test "softening twice is the same as once" (marks: List<(u8, u8)>, scene: Scene) {
  var sprite = sprite_of("##......\n..###...\n.....###")
  for (place, kind) in marks {
    role: Role = if kind % 2 == 0 { :line } else { :paint }
    point = Point { x: place % 8, y: place / 8 % 8 }
    sprite.set(point, Pixel { ink: if role == :line { 1 } else { kind % 6 }, role })
  }

  soften(edit sprite, Point { x: 0, y: 0 }, scene)
  once = copy sprite
  soften(edit sprite, Point { x: 0, y: 0 }, scene)
  expect sprite == once
}
