// First Product Box Builder: design a carton on a model that turns, and export its flat pattern.
import widgets/tooltips
import ./ui/box_panel { BoxPanel }
import ./ui/pattern { Pattern }
import ./ui/stage { Stage }
import ./ui/toolbar { Toolbar }

view Page() {
  <div class="app">
    <Toolbar/>
    <main class="workshop">
      <aside class="settings"><div class="panel"><BoxPanel/></div></aside>
      <Stage/>
      <div class="output"><Pattern/></div>
    </main>
    <tooltips.Tooltips/>
  </div>
}
