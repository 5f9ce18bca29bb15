// First Product Box Builder: design a carton on a model that turns, and export its flat pattern.
import widgets/tooltips
import ./ui/pattern { Pattern }
import ./ui/settings { Settings }
import ./ui/stage { Stage }
import ./ui/toolbar { Toolbar }

view Page() {
  <div class="app">
    <Toolbar/>
    <main class="workshop">
      <Settings/>
      <Stage/>
      <div class="output"><Pattern/></div>
    </main>
    <tooltips.Tooltips/>
  </div>
}
