// The keyboard's shortcuts.
import widgets/dialog
import widgets/shortcuts { Command }
import ../dragging
import ../editor
import ../studio

type Shortcut = undo | redo | turn | duplicate | delete | let_go

const commands: List<Command<Shortcut>> = [
  Command { id: :undo, label: "Undo", keys: "mod+z" },
  Command { id: :redo, label: "Redo", keys: "mod+shift+z" },
  Command { id: :turn, label: "Turn the block", keys: "r" },
  Command { id: :duplicate, label: "Duplicate the block", keys: "d" },
  Command { id: :delete, label: "Delete the block", keys: "delete" },
  Command { id: :delete, label: "Delete the block", keys: "backspace" },
  Command { id: :let_go, label: "Cancel a drag, or deselect", keys: "escape" },
]

var listener = shortcuts.Listener()

pub fn press(event: KeyEvent) {
  shortcut = @listener.press(event, commands) else return

  // A shortcut ends a drag, and Escape does nothing more than that.
  was_dragging = dragging.is_active
  dragging.cancel()
  match shortcut {
    :undo => studio.undo()
    :redo => studio.redo()
    :turn => editor.turn()
    :duplicate => editor.duplicate()
    :delete => editor.remove()
    :let_go => if not was_dragging { editor.deselect() }
  }
}

pub view KeysDialog(on.close) {
  <dialog.Dialog aria-label="Keyboard shortcuts" on.close={on.close()}>
    <div class="stack">
      <h2>"Keyboard shortcuts"</h2>
      <shortcuts.Sheet commands={commands}/>
      <p>
        "While the model has the focus, the arrows move the selected block by 0.5 mm, or by 5 mm with Shift. If none is selected, they turn the box."
      </p>
      <button on.click={on.close()}>"Close"</button>
    </div>
  </dialog.Dialog>
}
