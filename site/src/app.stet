// First Product Box Builder: design a carton on a model that turns, and export its flat pattern.
import widgets/shortcuts { Command }
import widgets/toasts
import widgets/tooltips
import ./dragging
import ./editor
import ./studio
import ./ui/pattern { Pattern }
import ./ui/settings { Settings }
import ./ui/stage { Stage }
import ./ui/toolbar { Toolbar }
import ./ui/warnings { Warnings }

type Shortcut = undo | redo | turn | duplicate | delete | let_go

const commands: List<Command<Shortcut>> = [
  Command { id: :undo, label: "Undo", keys: "mod+z" },
  Command { id: :redo, label: "Redo", keys: "mod+shift+z" },
  Command { id: :turn, label: "Turn the block", keys: "r" },
  Command { id: :duplicate, label: "Duplicate the block", keys: "d" },
  Command { id: :delete, label: "Delete the block", keys: "delete" },
  Command { id: :delete, label: "Delete the block", keys: "backspace" },
  Command { id: :let_go, label: "Cancel a drag, or deselect", keys: "escape" },
]

fn run(shortcut: Shortcut) {
  // A shortcut ends a drag, and Escape does nothing more than that.
  was_dragging = dragging.is_active
  dragging.cancel()
  match shortcut {
    :undo => studio.undo()
    :redo => studio.redo()
    :turn => editor.turn()
    :duplicate => editor.duplicate()
    :delete => editor.remove()
    :let_go => if not was_dragging { editor.deselect() }
  }
}

view Page() {
  var keys = shortcuts.Listener()

  <div class="app" on.keydown={if @keys.press(event, commands) is some(shortcut) { run(shortcut) }}>
    <Toolbar/>
    <main class="workshop">
      <Settings/>
      <Stage/>
      <div class="output"><Pattern/><Warnings/></div>
    </main>
    <toasts.ToastList/>
    <tooltips.Tooltips/>
  </div>
}
