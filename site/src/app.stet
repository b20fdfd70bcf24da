// The Tidy Pixel Pen: the page's frame, its top bar and its keyboard shortcuts.
import icons { Icon }
import uploads
import widgets/shortcuts { Command }
import widgets/toasts
import widgets/tooltips
import ./board { Board }
import ./comparison_panel { ComparisonPanel }
import ./help { HelpDialog }
import ./new_sprite { NewSpriteDialog }
import ./open_png { OpenButton, WaitingFile }
import ./picker
import ./save_menu { SaveMenu }
import ./studio
import ./swatches { Swatches }
import ./tool_options { ShadeOptions, SoftenOptions }
import ./toolbox { Toolbox }
import ./tools { Tool }

type Shortcut = choose(Tool) | mirror | undo | redo | cancel_line

const tool_commands: List<Command<Shortcut>> = Tool.all.map(tool => {
  Command { id: Shortcut.choose(tool), label: tool.title, keys: tool.key }
})

const editing_commands: List<Command<Shortcut>> = [
  Command { id: :mirror, label: "Mirror", keys: "m" },
  Command { id: :undo, label: "Undo", keys: "mod+z" },
  Command { id: :redo, label: "Redo", keys: "mod+shift+z" },
  Command { id: :cancel_line, label: "Drop the line that you're drawing", keys: "escape" },
]

const commands = tool_commands + editing_commands

var is_starting_over = false
var shows_help = false
var listener = shortcuts.Listener()

fn run(shortcut: Shortcut, event: KeyEvent) {
  match shortcut {
    :choose(tool) => studio.choose_tool(tool)
    :mirror => if not event.repeat { studio.switch_mirror() }
    :undo => if studio.stroke is none { studio.step_back() } else { studio.cancel_stroke() }
    :redo => studio.step_forward()
    :cancel_line => studio.cancel_stroke()
  }
}

// A dialog that was open would hide what became of the file.
fn receive(files: List<File>) {
  @is_starting_over = false
  @shows_help = false
  open_png.open_files(files)
}

// A press anywhere closes the picker, whose pick has to come before what the press does.
view Page() {
  <uploads.DropZone
    class="studio"
    on.files={receive(value)}
    on.pointerdown={picker.finish_pick()}
    on.keydown={if @listener.press(event, commands) is some(id) { run(id, event) }}
  >
    <TopBar/>
    <aside class="supplies" aria-label="Tools and colors">
      <Toolbox/>
      <Swatches/>
      if studio.tool == :shade { <ShadeOptions/> }
      if studio.tool == :soften { <SoftenOptions/> }
    </aside>
    <main><Board/></main>
    <ComparisonPanel/>
    if @is_starting_over { <NewSpriteDialog on.close={@is_starting_over = false}/> }
    if @shows_help {
      <HelpDialog on.close={@shows_help = false}><shortcuts.Sheet commands={commands}/></HelpDialog>
    }
    <WaitingFile/>
    <toasts.ToastList/>
    <tooltips.Tooltips/>
  </uploads.DropZone>
}

view TopBar() {
  <header class="top-bar">
    <h1><img src="/icon.svg" alt=""/>"The Tidy Pixel Pen"</h1>
    <button class="ghost" on.click={@shows_help = true}>
      <Icon name={icons.circle_play}/>
      <span>"How it works"</span>
    </button>
    <button class="ghost" disabled={not studio.can_undo} on.click={studio.step_back()}>
      <Icon name={icons.undo_2}/>
      <span>"Undo"</span>
    </button>
    <button class="ghost" disabled={not studio.can_redo} on.click={studio.step_forward()}>
      <Icon name={icons.redo_2}/>
      <span>"Redo"</span>
    </button>
    <button on.click={@is_starting_over = true}>
      <Icon name={icons.file_plus}/><span>"New"</span>
    </button>
    <OpenButton/>
    <SaveMenu/>
  </header>
}
