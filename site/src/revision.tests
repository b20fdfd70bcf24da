import ./helpers { sprite_of, text_of, through }
import ./palette { Preset }

test "a tidied line is compared with the line as drawn, and each lies on the earlier sprite" {
  revision =
    Revision(sprite_of("444.\n444.\n...5")).with_tidy_line(through([(0, 0), (1, 0), (1, 1)]), 1)
  expect text_of(revision.before) == "##4.\n4#4.\n...5"
  expect text_of(revision.sprite) == "#44.\n4#4.\n...5"

  kept = revision.untidied() else panic("the line was tidied")
  expect text_of(kept.sprite) == "##4.\n4#4.\n...5" and kept.untidied() is none
}

test "in another palette, an outline still holds a fill, and what's round it is still clear" (
  preset: Preset,
) {
  converted = Revision(sprite_of(".#.\n#5#\n.#.")).converted_to(preset.palette())
  expect text_of(converted.with_fill(Point { x: 1, y: 1 }, 2).sprite) == ".#.\n#2#\n.#."
}
