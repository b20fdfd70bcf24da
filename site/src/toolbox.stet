// The tool buttons, and the Mirror switch.
import icons { Icon }
import ./studio
import ./tools { Tool }

pub view Toolbox() {
  <section class="tools" aria-label="Tools">
    for tool in Tool.all {
      <button
        aria-pressed={studio.tool == tool}
        data-tip={tool.title}
        data-tip-keys={tool.key.upper_ascii()}
        on.click={studio.choose_tool(tool)}
      >
        <ToolIcon tool={tool}/>
        {tool.title}
      </button>
    }
    <label data-tip="Mirror lines from left to right" data-tip-keys="M">
      <input
        type="checkbox"
        role="switch"
        checked={studio.mirror == :on}
        on.change={studio.switch_mirror()}
      />
      "Mirror"
    </label>
  </section>
}

view ToolIcon(tool: Tool) {
  match tool {
    :pen => <Icon name={icons.pen_tool}/>
    :shade => <Icon name={icons.contrast}/>
    :soften => <Icon name={icons.feather}/>
    :fill => <Icon name={icons.paint_bucket}/>
    :pencil => <Icon name={icons.pencil}/>
    :eraser => <Icon name={icons.eraser}/>
    :eyedropper => <Icon name={icons.pipette}/>
  }
}
