// The page.
import site
import ./calendar
import ./gallery
import ./stage { Stage }

const config = site.Config { wasm: ["site/src/engine"] }

view Page() {
  <main>
    <Stage/>
    <p>{calendar.describe(calendar.day_of(gallery.survey.step))}</p>
  </main>
}
