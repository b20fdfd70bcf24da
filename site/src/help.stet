// The dialog that explains the page, while the cherries are drawn again beside the words.
import widgets/dialog
import ./frame { whole_grid }
import ./pixel_canvas { PixelCanvas }
import ./sample { Move }
import ./stroke { Stroke }

pub view HelpDialog(on.close, children: view()) {
  <dialog.Dialog class="help" aria-label="How it works" on.close={on.close()}>
    <h2>"How it works"</h2>
    <div class="lesson">
      <Replay/>
      <ol>
        <li>
          <strong>"Draw loosely. "</strong>
          "The pen drops doubled corners and evens out the runs. Both ends and any sharp corners "
          "stay put, and nothing moves by more than a pixel."
        </li>
        <li>
          <strong>"Mirror. "</strong>
          "Switch it on, or press M, and each line that you draw or erase gets a twin across the middle."
        </li>
        <li>
          <strong>"Shade. "</strong>
          "Close a shape, pick a color and click inside. Its shadow and highlight come from your palette."
        </li>
        <li>
          <strong>"Soften. "</strong>
          "Click a line to tuck in-between colors into its steps."
        </li>
        <li>
          <strong>"Save. "</strong>
          "The PNG holds your palette's colors and no others. Open it here again to go on working."
        </li>
      </ol>
    </div>
    <details>
      <summary>"Keys"</summary>
      children()
      <p class="muted">"On the grid, the arrow keys move and Space lowers or lifts the pen."</p>
    </details>
    <footer><button class="primary" autofocus on.click={on.close()}>"Got it"</button></footer>
  </dialog.Dialog>
}

table caption_of(move: Move) -> Str {
  :tidy(_, _)     => "…and the pen tidies it."
  :plain(_, _)    => "The pencil adds a glint."
  :shade(_, _, _) => "One click shades a shape."
  :soften(_)      => "One click softens an outline."
}

view Replay() {
  var sprite = sample.cherries.sprite
  var caption = "These were drawn with a shaky hand."

  task play {
    if Window.matches_media("(prefers-reduced-motion: reduce)") { return }
    var revision = sample.blank_sheet()
    for move in sample.moves() {
      if move is :tidy(stroke, ink) {
        @caption = "The hand draws a lumpy line…"
        for count in 1..=stroke.points.size {
          @sprite = revision.with_plain_line(Stroke.through(stroke.points[..count]), ink).sprite
          await sleep(20ms)
        }

        await sleep(500ms)
      }

      revision = sample.play(revision, move)
      @sprite = revision.sprite
      @caption = caption_of(move)
      await sleep(900ms)
    }

    @caption = "Now it's your turn."
  }

  <figure>
    <div class="replay paper">
      <PixelCanvas
        picture={@sprite.picture()}
        frame={whole_grid(@sprite.size)}
        label="Two cherries being drawn"
      />
    </div>
    <figcaption>{@caption}</figcaption>
  </figure>
}
