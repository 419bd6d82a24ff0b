// The page.
import site
import ./gallery
import ./views/account { Account }
import ./views/timeline { Timeline }
import ./views/stage { Stage }

const config = site.Config { wasm: ["site/src/engine"] }

view Page() {
  <main class="dark">
    <Stage/>
    <footer><Timeline/></footer>
    <aside>
      <h1>"Three Centuries of Cracks"</h1>
      <Account tally={gallery.survey.tally}/>
    </aside>
  </main>
}
