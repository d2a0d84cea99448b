// The chosen cheese, on its board in the place where it's kept.
import browser
import icons { Icon }
import widgets/dialog
import ../art/board { draw_board }
import ../art/easel { Pen, paint_aside, paint_now }
import ../art/scene { scene_width }
import ../bench
import ../commands
import ../gaze
import ../hand
import ../keeper
import ../pointer
import ./backdrop { Backdrop }
import ./marks { Marks }

// A picture is rough while it's changing, and is painted again in full once it's still.
const rough_size = 360
const fine_size = 1100

pub view Stage() {
  <section class="stage" aria-label="The workbench">
    <Backdrop place={bench.cheese.place} width={scene_width}/>
    <hgroup>
      <h2>{gaze.chosen.title}</h2>
      <p>{gaze.chosen.story}</p>
    </hgroup>
    <div
      class="easel"
      role="application"
      tabindex="0"
      aria-label="The cheese. The arrow keys move over it, and Enter uses the tool."
      on.keydown={commands.hear_on_cheese(event)}
      class.is-armed={hand.tool is not none or bench.cheese.is_cut}
      class.is-close={bench.cheese.is_cut}
      on.pointerdown={pointer.press(event)}
      on.pointermove={pointer.move(event)}
      on.pointerup={pointer.lift(event)}
      on.pointercancel={pointer.cancel(event)}
      on.lostpointercapture={pointer.lift(event)}
      on.touchmove={if pointer.is_stroking { event.prevent_default() }}
    >
      <canvas
        width={fine_size}
        height={fine_size}
        aria-hidden="true"
        on.mount={draw_board(element.get_context("2d") else return)}
      ></canvas>
      <Portrait/>
      if not bench.cheese.is_cut { <Marks/> }
      if bench.probed is not none {
        <i class="pin" style.left="{gaze.probe.x * 100}%" style.top="{gaze.probe.y * 100}%"></i>
      }
    </div>
    if not bench.cheese.is_cut {
      <div class="ledge">
        <Turns/>
        <button class="cut" on.click={await ask_to_cut()}><Icon name={icons.slice}/>"Cut"</button>
      </div>
    }
  </section>
}

fn ask_to_cut() {
  batch = keeper.batch
  is_sure = await dialog.confirm(
    "Cut {gaze.chosen.title} open?",
    detail: "The slice shows all that has happened to her, but she won't ripen any further.",
    accept: "Cut her open",
    decline: "Not yet",
  )
  if not is_sure { return }
  if keeper.try_to_resume(batch) { bench.cut_open() }
}

view Turns() {
  <div class="controls" role="group" aria-label="Turn the cheese">
    <button
      class="icon"
      aria-label="Spin left"
      data-tip="Spin left"
      on.click={bench.turn_cheese(:spin_left)}
    >
      <Icon name={icons.chevron_left}/>
    </button>
    <button data-tip="Roll the front face onto the board" on.click={bench.turn_cheese(:tip)}>
      <Icon name={icons.corner_right_down}/>"Tip"
    </button>
    <button data-tip="Turn it upside down" on.click={bench.turn_cheese(:flip)}>
      <Icon name={icons.arrow_up_down}/>"Flip"
    </button>
    <button
      class="icon"
      aria-label="Spin right"
      data-tip="Spin right"
      on.click={bench.turn_cheese(:spin_right)}
    >
      <Icon name={icons.chevron_right}/>
    </button>
  </div>
}

view Portrait() {
  var pen: Pen? = none

  task keep_painted {
    restart on @pen, bench.sitting

    (context, sitting) = (@pen else return, bench.sitting)
    paint_now(context, sitting, rough_size)
    await sleep(120ms)
    await paint_aside(context, sitting, fine_size)
  }

  <canvas
    id="portrait"
    role="img"
    aria-label="{gaze.chosen.title}, on the board"
    on.mount={@pen = element.get_context("2d")}
  ></canvas>
}
