// What's drawn over the cheese's picture.
import browser
import ../art/cursor { draw_cursor }
import ../art/easel { Pen }
import ../bench
import ../hand
import ../keeper

const size = 900

pub view Marks() {
  var pen: Pen? = none
  live passengers = if hand.tool == :brush { keeper.cellar.brush.passengers() } else { [] }

  task keep_drawn {
    restart on @pen, @passengers, hand.aim, hand.tool, bench.visitor, bench.is_settling

    context = @pen else return
    context.clear_rect(0, 0, size, size)
    if bench.is_settling { return }
    draw_cursor(
      context,
      bench.visitor,
      hand.aim,
      if hand.tool is none { 0.7 } else { 2.2 },
      @passengers,
    )
  }

  <canvas
    id="marks"
    width={size}
    height={size}
    aria-hidden="true"
    on.mount={@pen = element.get_context("2d")}
  ></canvas>
}
