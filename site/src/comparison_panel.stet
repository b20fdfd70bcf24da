// The latest step, magnified before and after, with each version beside it at its real size.
import ./comparison { Comparison, compare }
import ./frame { whole_grid }
import ./picture { Picture }
import ./pixel_canvas { CornerRings, GridLines, PixelCanvas }
import ./point { Point }
import ./revision { Step }
import ./rhythm { run_lengths }
import ./studio

var shows_marks = true

live step = studio.current.step
live compared = compare(studio.current)
live before = studio.current.picture_before()
live now = studio.current.sprite.picture()

fn summary(step: Step, compared: Comparison) -> Text {
  (removed, added) = (compared.removed.size, compared.added.size)
  pixels = (removed + added).with_noun("pixel", "pixels")
  match step {
    :arrived => "Draw a line, and see here what the pen changed."
    :opened_png(_) if removed + added == 0 => "Opening changed no pixels."
    :opened_png(_) => "Opening changed {pixels}."
    :tidied(_, _) if removed + added == 0 => "The pen changed no pixels."
    :tidied(_, _) => "The pen changed {pixels}."
    :untidied => "Your own line is back, which changed {pixels}."
    :drew => "You drew {pixels}."
    :filled => "The fill changed {pixels}."
    :shaded => "Shading changed {pixels}."
    :softened => "Softening changed {pixels}."
    :recolored => "The new colors changed {pixels}."
    :erased => "You erased {pixels}."
  }
}

pub view ComparisonPanel() {
  <aside class="comparison" aria-label="Comparison">
    <header>
      <h2 role="status">{summary(@step, @compared)}</h2>
      <Legend/>
    </header>
    if @step is :tidied(cleaned, _) {
      <Version title="As drawn" picture={@before} removed={@compared.removed} line={cleaned.rough}/>
      <Version
        title="Tidied"
        picture={@now}
        added={@compared.added}
        corners={cleaned.corners}
        line={cleaned.points}
      />
    } else {
      if @step != :arrived {
        <Version title="Before" picture={@before} removed={@compared.removed}/>
      }
      <Version title="Now" picture={@now} added={@compared.added}/>
    }
    <footer>
      <label>
        <input type="checkbox" role="switch" checked={edit @shows_marks}/>"Mark changes"
      </label>
      if @step is :tidied(_, _) and studio.current.before != studio.current.sprite {
        <button class="small" on.click={studio.keep_as_drawn()}>"Keep it as drawn"</button>
      }
    </footer>
  </aside>
}

view Legend() {
  <ul class="legend">
    if @step is :tidied(cleaned, _) {
      <li class="removed">"{@compared.removed.size} removed"</li>
      <li class="added">"{@compared.added.size} added"</li>
      if not cleaned.corners.is_empty() {
        <li class="corner">"{cleaned.corners.size.with_noun("corner", "corners")} kept"</li>
      }
    } else {
      if not @compared.removed.is_empty() { <li class="removed">"Erased"</li> }
      if not @compared.added.is_empty() { <li class="added">"Changed"</li> }
    }
  </ul>
}

view Version(
  title: Str,
  picture: Picture,
  removed: [Point] = [],
  added: [Point] = [],
  corners: [Point] = [],
  line: [Point] = [],
) {
  live frame = @compared.frame

  <section class="version" aria-label={title}>
    <div class="magnified paper" style.--across={@frame.width} style.--down={@frame.height}>
      <PixelCanvas picture={picture} frame={@frame} label="{title}, magnified"/>
      <svg viewBox="{@frame.left} {@frame.top} {@frame.width} {@frame.height}" aria-hidden="true">
        if max(@frame.width, @frame.height) <= 32 { <GridLines frame={@frame}/> }
        if @shows_marks {
          <path class="removed" d={squares(removed)}/>
          <path class="added" d={squares(added)}/>
          <CornerRings corners={corners}/>
        }
      </svg>
    </div>
    <div class="beside">
      <h3>{title}</h3>
      <figure>
        <div class="real-size" class.night={studio.scene == :dark}>
          <PixelCanvas
            picture={picture}
            frame={whole_grid(studio.current.sprite.size)}
            label="{title}, at real size"
          />
        </div>
        <figcaption>"Real size"</figcaption>
      </figure>
      if line.size > 1 { <Runs lengths={run_lengths(line)}/> }
    </div>
  </section>
}

// One path for all the marks, each of which leaves a rim of its pixel's own color showing.
fn squares(points: [Point]) -> Text {
  points.map(point => "M{point.x}.2 {point.y}.2h.6v.6h-.6z").join("")
}

// It has a bar for each run. Steady runs make smooth hills, and lumpy ones look like a comb.
view Runs(lengths: [Int]) {
  tallest = 8

  <figure class="runs">
    <svg
      viewBox="0 0 {max(lengths.size, 12)} {tallest}"
      preserveAspectRatio="none"
      role="img"
      aria-label="Runs of {lengths.map(length => "{length}").join(" ")}"
    >
      for i, length in lengths key i {
        <rect x={i} y={tallest - min(length, tallest)} width="0.8" height={min(length, tallest)}/>
      }
    </svg>
    <figcaption>"Run lengths"</figcaption>
  </figure>
}
