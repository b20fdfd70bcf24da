// The settings of the tools that have any.
import icons { Icon }
import ./light { Form, Light }
import ./shade { Pattern, Shading, ramp_of }
import ./soften { Scene }
import ./studio
import ./swatches { Chip }

pub view ShadeOptions() {
  live ramp = ramp_of(studio.palette, studio.ink)

  <section aria-label="Shading">
    <h2>"Shading"</h2>
    <div class="shading">
      <div class="compass" role="group" aria-label="Where the light comes from">
        for light in Light.all {
          <button
            aria-label="Light from the {light.title}"
            aria-pressed={studio.shading.light == light}
            on.click={studio.set_shading(Shading { ..studio.shading, light })}
          >
            <Icon name={icons.sun}/>
          </button>
        }
      </div>
      <div class="ramp" role="img" aria-label="The shadow, base and highlight colors">
        for i, ink in [@ramp.shadow, @ramp.base, @ramp.highlight] key i {
          <Chip color={studio.palette.color(ink)}/>
        }
      </div>
      <div class="segmented" role="group" aria-label="Form">
        for form in Form.all {
          <button
            aria-pressed={studio.shading.form == form}
            on.click={studio.set_shading(Shading { ..studio.shading, form })}
          >
            {form.title}
          </button>
        }
      </div>
    </div>
    <div class="segmented" role="group" aria-label="Pattern">
      for pattern in Pattern.all {
        <button
          aria-pressed={studio.shading.pattern == pattern}
          on.click={studio.set_shading(Shading { ..studio.shading, pattern })}
        >
          {pattern.title}
        </button>
      }
    </div>
  </section>
}

pub view SoftenOptions() {
  <section aria-label="Softening">
    <h2>"Scene behind the sprite"</h2>
    <div class="segmented" role="group" aria-label="Scene">
      for scene in Scene.all {
        <button aria-pressed={studio.scene == scene} on.click={studio.set_scene(scene)}>
          {scene.title}
        </button>
      }
    </div>
    <p class="muted">
      match studio.scene {
        :light => "Steps beside clear pixels will blend into a light scene."
        :dark => "Steps beside clear pixels will blend into a dark scene."
        :unknown => "Steps beside clear pixels stay crisp, which suits any scene."
      }
    </p>
  </section>
}
