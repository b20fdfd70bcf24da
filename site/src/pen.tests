import ./helpers { sprite_of, text_of, through }

test "a pixel that's tidied away leaves what was under it" {
  var sprite = sprite_of("444.\n444.\n....")
  _ = draw_tidy(edit sprite, through([(0, 0), (1, 0), (1, 1)]), 1)
  expect text_of(sprite) == "#44.\n4#4."
}

test "the clear ink rubs out a line, and leaves no wall" {
  var sprite = sprite_of("###\n...")
  draw_plain(edit sprite, through([(1, 0), (1, 1)]), clear)
  expect text_of(sprite) == "#.#"
}
