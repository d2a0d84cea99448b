// The Living Rind: a make-believe cellar, with four cheeses to turn, wash and brush.
import icons { Icon }
import site
import widgets/dialog
import widgets/toasts
import widgets/tooltips
import ./bench
import ./commands
import ./gaze
import ./keeper
import ./rules/advice { note_on }
import ./views/calendar { Calendar }
import ./views/guide { Guide }
import ./views/lens { Lens }
import ./views/map { SixFaces }
import ./views/mover { Mover }
import ./views/notice { Notices }
import ./views/shelf { Shelf }
import ./views/slicer { Slicer }
import ./views/stage { Stage }
import ./views/toolbar { Toolbar }
import ./views/turner { Turner }
import ./views/verdict { Verdict }

const config = site.Config { base: "./", wasm: ["site/src/art/painter"] }

fn ask_to_start_over() {
  batch = keeper.batch
  is_sure = await dialog.confirm(
    "Start a new batch?",
    detail: "These four cheeses will be given away, and four fresh curds will take their place.",
    accept: "Clear the shelf",
    decline: "Keep them",
    is_destructive: true,
  )
  if not is_sure { return }
  if keeper.try_to_resume(batch) { bench.start_over() }
}

view Page() {
  var is_reading = false
  live is_over = keeper.cellar.cheeses.all(cheese => cheese.is_cut)

  <div class="cellar dark" on.keydown={commands.hear(event)}>
    <header>
      <h1>"The Living Rind"</h1>
      <button class="ghost" aria-label="Field guide" on.click={@is_reading = true}>
        <Icon name={icons.book_open}/><span class="wide-only">"Field guide"</span>
      </button>
      <button
        class={if @is_over { "primary" } else { "ghost" }}
        aria-label="New batch"
        on.click={await ask_to_start_over()}
      >
        <Icon name={icons.rotate_ccw}/><span class="wide-only">"New batch"</span>
      </button>
      <Calendar/>
      <Notices/>
    </header>
    <main>
      <Shelf/>
      <div class="bench">
        <Stage/>
        if bench.cheese.is_cut {
          <Slicer/>
        } else {
          <Turner/>
          <Mover/>
          <Toolbar/>
        }
      </div>
      <aside aria-label="A closer look">
        if bench.cheese.is_cut {
          <Verdict/>
        } else {
          <section class="note advice" role="status">{note_on(keeper.cellar, gaze.chosen)}</section>
          <Lens/>
          <SixFaces/>
        }
      </aside>
    </main>
    if @is_reading { <Guide on.close={@is_reading = false}/> }
    <dialog.ConfirmDialog/>
    <toasts.ToastList/>
    <tooltips.Tooltips/>
  </div>
}
