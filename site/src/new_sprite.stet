// The dialog that starts a new sprite.
import widgets/dialog
import ./grid { Side, square }
import ./revision { Revision }
import ./sample
import ./sprite { Sprite }
import ./studio

const sizes: List<Side> = [16, 24, 32, 48, 64]

pub view NewSpriteDialog(on.close) {
  fn start_with(revision: Revision) {
    studio.replace_sprite(revision)
    on.close()
  }

  <dialog.Dialog aria-label="New sprite" on.close={on.close()}>
    <h2>"New sprite"</h2>
    <p class="muted">
      "Choose a size. Undo brings back the one you have, for {studio.undo_steps} steps or until you "
      "leave the page."
    </p>
    <div class="sizes">
      for size in sizes {
        <button
          autofocus={square(size) == studio.current.sprite.size}
          on.click={start_with(Revision(Sprite(square(size), studio.palette)))}
        >
          <span class="sheet" style.width="{size}px"></span>
          "{size} × {size}"
        </button>
      }
    </div>
    <footer>
      <button class="ghost" on.click={start_with(sample.cherries)}>"Open the cherries"</button>
      <button on.click={on.close()}>"Cancel"</button>
    </footer>
  </dialog.Dialog>
}
