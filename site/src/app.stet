// The Living Rind: a make-believe cellar, with four cheeses to turn, wash and brush.
import site
import widgets/dialog
import widgets/tooltips
import ./bench
import ./views/calendar { Calendar }
import ./views/lens { Lens }
import ./views/map { SixFaces }
import ./views/shelf { Shelf }
import ./views/slicer { Slicer }
import ./views/stage { Stage }
import ./views/toolbar { Toolbar }

const config = site.Config { base: "./", wasm: ["site/src/art/painter"] }

view Page() {
  <div class="cellar dark">
    <header>
      <h1>"The Living Rind"</h1>
      <Calendar/>
    </header>
    <main>
      <Shelf/>
      <div class="bench">
        <Stage/>
        if bench.cheese.is_cut { <Slicer/> } else { <Toolbar/> }
      </div>
      <aside aria-label="A closer look"><Lens/><SixFaces/></aside>
    </main>
    <dialog.ConfirmDialog/>
    <tooltips.Tooltips/>
  </div>
}
