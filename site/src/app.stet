// First Product Box Builder: design a carton on a model that turns, and export its flat pattern.
import widgets/dialog
import widgets/toasts
import widgets/tooltips
import ./ui/keys
import ./ui/pattern { Pattern }
import ./ui/refusals { Refusals }
import ./ui/settings { Settings }
import ./ui/stage { Stage }
import ./ui/toolbar { Toolbar }
import ./ui/unread_notice { UnreadNotice }
import ./ui/warnings { Warnings }

view Page() {
  <div class="app" on.keydown={keys.press(event)}>
    <div><Toolbar/><UnreadNotice/></div>
    <main class="workshop">
      <Settings/>
      <Stage/>
      <div class="output"><Pattern/><Warnings/></div>
    </main>
    <dialog.ConfirmDialog/>
    <Refusals/>
    <toasts.ToastList/>
    <tooltips.Tooltips/>
  </div>
}
