// First Product Box Builder: design a carton on a model that turns, and export its flat pattern.
import ./ui/pattern { Pattern }

view Page() {
  <main class="studio"><Pattern/></main>
}
