// What's drawn over the cheese's picture.
import browser
import ../art/cursor { draw_cursor }
import ../art/easel { Pen }
import ../art/herd { draw_herd, herd_on }
import ../bench
import ../gaze
import ../hand
import ../keeper
import ../motion

const size = 900

pub view Marks() {
  var pen: Pen? = none
  live passengers = if hand.tool == :brush { keeper.cellar.brush.passengers() } else { [] }
  live herd = if bench.overlay == :rind { herd_on(bench.cheese) } else { [] }
  live seconds = if @herd.is_empty() { 0.0 } else { motion.seconds }

  task keep_drawn {
    restart on @pen,
      @herd,
      @seconds,
      @passengers,
      gaze.spot,
      hand.tool,
      bench.visitor,
      bench.is_settling

    context = @pen else return
    context.clear_rect(0, 0, size, size)
    if bench.is_settling { return }
    draw_herd(context, bench.visitor, @herd, @seconds)
    draw_cursor(
      context,
      bench.visitor,
      gaze.spot,
      if hand.tool is none { 0.7 } else { 2.2 },
      @passengers,
    )
  }

  <canvas
    id="marks"
    width={size}
    height={size}
    aria-hidden="true"
    on.mount={@pen = element.get_context("2d")}
  ></canvas>
}
