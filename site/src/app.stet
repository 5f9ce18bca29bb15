// First Product Box Builder: design a carton on a model that turns, and export its flat pattern.
import icons { Icon }
import widgets/tooltips
import ./ui/pattern { Pattern }
import ./ui/stage { Stage }

view Page() {
  <div class="app">
    <header class="top">
      <h1><Icon name={icons.package_open}/>"First Product Box Builder"</h1>
    </header>
    <main class="workshop">
      <aside class="settings"></aside>
      <Stage/>
      <div class="output"><Pattern/></div>
    </main>
    <tooltips.Tooltips/>
  </div>
}
