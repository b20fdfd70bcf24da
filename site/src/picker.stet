// The picker, which is the browser's own dialog for "Edit color" and "Add color". A color that it's
// moved to takes effect once, when it closes.
import ./color { Color }
import ./studio

// What the picker was opened for.
pub type Purpose = editing | adding

// A color that the open picker has been moved to, and that has yet to take effect.
data Pick { purpose: Purpose, color: Color }

var pick: Pick? = none

live first_color = studio.palette.color(studio.ink) else color.from_hex(0x000000)
pub live shown_color = @pick?.color else @first_color

// Escape cancels a pick by moving the picker back to where it started.
pub fn move_to(purpose: Purpose, color: Color) {
  @pick = if color == @first_color { none } else { Pick { purpose, color } }
}

// Several events tell that the picker has closed, in no fixed order, and just the first one counts.
pub fn finish_pick() {
  picked = @pick.take() else return
  studio.finish_stroke()
  match picked.purpose {
    :editing => studio.edit_color(picked.color)
    :adding => studio.add_color(picked.color)
  }
}
