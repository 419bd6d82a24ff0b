// The page.
import router
import site
import widgets/tabs
import ./easel { Mode }
import ./gallery
import ./views/account { Account }
import ./views/comparison { Comparison, Rivals }
import ./views/inspector { Inspector }
import ./views/layers { Layers, Manners }
import ./views/lenses { Lenses }
import ./views/palette { EaselBar, Palette }
import ./views/stage { Stage }
import ./views/timeline { Timeline }

const config = site.Config { wasm: ["site/src/engine"] }

// Nothing is kept after a reload. The opening picture gets into the notebook by itself.
task guard_work {
  run while easel.has_own_work or gallery.notes.entries.size > 1

  await router.ask_before_leaving("Leave, and lose your painting and your notes?")
}

view Page() {
  <main class="dark">
    <Stage/>
    <footer>
      match easel.mode {
        :paint => <EaselBar/>
        :age => <Timeline/>
      }
    </footer>
    <aside>
      <h1>"Three Centuries of Cracks"</h1>
      <tabs.Tabs
        id="mode"
        aria-label="Mode"
        items={Mode.all}
        selected={easel.mode}
        on.select={easel.set_mode(value)}
      >
        view label(mode) { {mode.label} }
      </tabs.Tabs>
      <tabs.Panel id="mode">
        <Manners/>
        match easel.mode {
          :paint => {
            <Palette/>
            <Layers/>
          }
          :age => {
            <Lenses/>
            <Rivals/>
            if gallery.shown is some(shown) {
              <Inspector shown={shown}/>
              if shown.right is some(right) { <Comparison left={shown.left} right={right}/> }
              <Account shown={shown}/>
            }
          }
        }
      </tabs.Panel>
    </aside>
  </main>
}
