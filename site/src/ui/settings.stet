// The column of settings, in tabs.
import widgets/tabs
import ../editor { Tab }
import ./blocks_panel { BlocksPanel }
import ./box_panel { BoxPanel }
import ./colors_panel { ColorsPanel }
import ./run_panel { RunPanel }

pub view Settings() {
  <aside class="settings">
    <tabs.Tabs
      id="settings"
      aria-label="Settings"
      items={Tab.all}
      selected={editor.tab}
      on.select={editor.open(value)}
    >
      view label(tab) { {tab.label} }
    </tabs.Tabs>
    <tabs.Panel id="settings" class="panel">
      match editor.tab {
        :box => <BoxPanel/>
        :blocks => <BlocksPanel/>
        :colors => <ColorsPanel/>
        :run => <RunPanel/>
      }
    </tabs.Panel>
  </aside>
}
