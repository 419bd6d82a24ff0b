// The page.
import site
import ./views/stage { Stage }

const config = site.Config { wasm: ["site/src/engine"] }

view Page() {
  <main class="dark"><Stage/></main>
}
