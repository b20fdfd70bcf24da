import json
import ./helpers { points, sprite_of, text_of }
import ./palette { Preset }

test "a stamp changes just its own pixels" {
  var sprite = sprite_of("12.\n.#.\n..5")
  sprite.stamp(points([(1, 0), (2, 1)]), Pixel { ink: 4 })
  expect text_of(sprite) == "14.\n.#4\n..5"
}

test "in another palette, each pixel takes the closest color, and clear stays clear" {
  converted = sprite_of("12.\n.#.\n.45").converted_to(Preset.newsprint.palette())
  expect text_of(converted) == "11.\n.#.\n.22"
}

test "a preset's colors are all different" (preset: Preset) {
  palette = preset.palette()
  for at, color in palette.colors { expect palette.nearest(color.tone()) == at + 1 }
}

test "a saved sprite is read back, unless it has an ink that its palette lacks" {
  sprite = sprite_of("#5\n..")
  saved = json.encode(sprite)
  expect json.try_decode<Sprite>(saved) == sprite
  expect json.try_decode<Sprite>(saved.replace(`"ink":5`, `"ink":6`)) is none
  expect json.try_decode<Sprite>(saved.replace(`"width":2`, `"width":3`)) is none
  expect json.try_decode<Sprite>(saved.replace(`"height":2`, `"height":3`)) is none
}
