import test_tabs { css, role }
import ./helpers { bulge, staircase }
import ./page_helpers { board_text, canvas_text, draw, heading, marks, open_blank_sprite }

with test_tabs

test "both versions of a line are shown, magnified and at real size" {
  tab = open_blank_sprite()
  draw(tab, staircase)
  size = each("magnified", "at real size")
  expect canvas_text(tab, role(:img, "As drawn, {size}"), 6, 3) == "###...\n..###.\n....##"
  expect canvas_text(tab, role(:img, "Tidied, {size}"), 6, 3) == "##....\n..##..\n....##"
  expect tab.bounding_box(role(:img, "Tidied, at real size")).width == 48.0
}

test "each changed pixel is counted and marked, and the runs are listed" {
  tab = open_blank_sprite()
  draw(tab, [(20, 31), (25, 31), (26, 30), (27, 30), (27, 31), (34, 31), (34, 37)])
  expect heading(tab) == ["The pen changed 3 pixels."]
  expect tab.texts(css(".legend li")) == ["2 removed", "1 added", "1 corner kept"]
  expect marks(tab, "As drawn", "removed") == "M26.2 30.2h.6v.6h-.6zM27.2 30.2h.6v.6h-.6z"
  expect marks(tab, "Tidied", "added") == "M26.2 31.2h.6v.6h-.6z"
  expect tab.attribute(css("circle.corner"), "cx") == "34.5"
  expect tab.is_visible(role(:img, "Runs of 6 2 8 6"))
    and tab.is_visible(role(:img, "Runs of 15 6"))

  bars = tab.bounding_boxes(css("[aria-label='As drawn'] .runs rect"))
  expect bars.map(bar => bar.height.round()) == [30.0, 10.0, 40.0, 30.0]  // A pixel is 5 high.

  // The line is 15 wide and 8 high, so the frame is 19 across, from (18, 25).
  expect tab.attribute(css("[aria-label='Tidied'] .magnified svg"), "viewBox") == "18 25 19 19"
  expect canvas_text(tab, role(:img, "As drawn, magnified"), 11, 7).lines()[5..]
    == ["........##.", "..######.##"]

  tab.click("Mark changes")
  expect tab.count(css(".magnified path.removed")) == 0
}

test "a line can be kept as it was drawn, and Undo brings back its comparison" {
  tab = open_blank_sprite()
  draw(tab, staircase)
  tab.click("Keep it as drawn")
  expect board_text(tab, 6, 3) == "###...\n..###.\n....##"
  expect not tab.is_visible("Keep it as drawn")
  tab.click("Undo")
  expect heading(tab) == ["The pen changed 2 pixels."]
}

test "a line that's tidied onto an earlier one is compared too, and can be kept as drawn" {
  tab = open_blank_sprite()
  draw(tab, [(0, 1), (13, 1)])
  draw(tab, [(0, 1), (5, 1), (6, 0), (7, 1), (13, 1)])
  expect heading(tab) == ["The pen changed 1 pixel."]
  tab.click("Keep it as drawn")
  expect board_text(tab, 8, 2) == "......#.\n########"
}

test "a lumpy line that the pen couldn't tidy isn't said to have needed no changes" {
  tab = open_blank_sprite()
  draw(tab, [(6, 3), (10, 7), (6, 11), (2, 7), (6, 3)])
  tab.click("Clear")
  draw(tab, bulge)
  expect heading(tab) == ["The pen changed no pixels."]
}

test "a clean line and an eraser's stroke are described as such" {
  tab = open_blank_sprite()
  draw(tab, [(0, 0), (5, 0)])
  expect heading(tab) == ["The pen changed no pixels."]
  tab.click("Eraser")
  draw(tab, [(1, 0), (1, 3)])
  expect heading(tab) == ["You erased 1 pixel."]
  expect canvas_text(tab, role(:img, "Before, magnified"), 3, 1) == "###"
  expect canvas_text(tab, role(:img, "Now, magnified"), 3, 1) == "#.#"
  expect marks(tab, "Before", "removed") == "M1.2 0.2h.6v.6h-.6z"
}

test "a corner at the join of a closed outline is ringed and counted once" {
  tab = open_blank_sprite()
  draw(tab, [(3, 2), (12, 2), (12, 10), (2, 10), (2, 2), (each(3, 8), 2)])
  expect heading(tab) == ["The pen changed no pixels."]
  expect tab.texts(css(".legend li")) == ["0 removed", "0 added", "4 corners kept"]
  expect tab.count(css("circle.corner")) == 4
  expect tab.count(css("circle.corner[cx='2.5'][cy='2.5']")) == 1
}

test "what another tool changed is marked on the picture of now" {
  tab = open_blank_sprite()
  tab.click("Pencil")
  draw(tab, [(1, 0), (2, 0)])
  expect marks(tab, "Now", "added") == "M1.2 0.2h.6v.6h-.6zM2.2 0.2h.6v.6h-.6z"
  expect marks(tab, "Before", "removed") == ""
}

test "a corner that's square only where its sides meet is counted once" {
  tab = open_blank_sprite()
  draw(tab, [(14, 2), (3, 4), (4, 15)])
  expect tab.is_visible("1 corner kept") and tab.attribute(css("circle.corner"), "cx") == "3.5"
}
