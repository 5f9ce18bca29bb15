// The bar along the top.
import icons { Icon }
import ../studio
import ./design_menu { DesignMenu }
import ./export_dialog { ExportDialog }
import ./keys { KeysDialog }

pub view Toolbar() {
  var is_exporting = false
  var shows_keys = false

  <header class="top">
    <h1><Icon name={icons.package_open}/>"First Product Box Builder"</h1>
    <button
      class="ghost icon"
      aria-label="Undo"
      data-tip="Undo"
      disabled={not studio.can_undo}
      on.click={studio.undo()}
    >
      <Icon name={icons.undo_2}/>
    </button>
    <button
      class="ghost icon"
      aria-label="Redo"
      data-tip="Redo"
      disabled={not studio.can_redo}
      on.click={studio.redo()}
    >
      <Icon name={icons.redo_2}/>
    </button>
    <DesignMenu on.help={@shows_keys = true}/>
    <button class="primary" on.click={@is_exporting = true}>
      <Icon name={icons.printer}/>"Export"
    </button>
  </header>
  if @shows_keys { <KeysDialog on.close={@shows_keys = false}/> }
  if @is_exporting { <ExportDialog on.close={@is_exporting = false}/> }
}
