// The tool buttons, and the options of the one that's chosen.
import icons { Icon }
import ./studio
import ./tools { Tool }

pub view Toolbox() {
  <section class="tools" aria-label="Tools">
    for tool in Tool.all {
      <button
        aria-pressed={studio.tool == tool}
        data-tip={tool.title}
        data-tip-keys={tool.key.upper_ascii()}
        on.click={studio.choose_tool(tool)}
      >
        <ToolIcon tool={tool}/>
        {tool.title}
      </button>
    }
  </section>
}

view ToolIcon(tool: Tool) {
  match tool {
    :pen => <Icon name={icons.pen_tool}/>
    :shade => <Icon name={icons.contrast}/>
    :soften => <Icon name={icons.feather}/>
    :fill => <Icon name={icons.paint_bucket}/>
    :pencil => <Icon name={icons.pencil}/>
    :eraser => <Icon name={icons.eraser}/>
    :picker => <Icon name={icons.pipette}/>
  }
}
