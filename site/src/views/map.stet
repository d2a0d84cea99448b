// All six faces at once, including the one that the board hides.
import browser
import shading { vec2 }
import ../art/camera { face_point_amid }
import ../art/colors { css_color }
import ../art/easel { Pen, paint_net }
import ../art/net { face_point_on_net, net_columns, net_rows, position_on_net }
import ../art/overlay { Overlay, shades }
import ../bench
import ../gaze
import ../rules/census { census }
import ./swatch { KindName }

pub view SixFaces() {
  <section class="map">
    <h2 class="sr-only">"All six faces"</h2>
    <div class="segmented" role="group" aria-label="What to show">
      for overlay in Overlay.all {
        <button
          class="small"
          aria-label="Show {overlay.name}"
          aria-pressed={bench.overlay == overlay}
          on.click={bench.show(overlay)}
        >
          {overlay.title}
        </button>
      }
    </div>
    <div class="room"><Net/></div>
    if bench.overlay == :rind { <Census/> } else { <Scale overlay={bench.overlay}/> }
  </section>
}

fn aim_at(event: PointerEvent) {
  at = vec2(
    F32(event.x / event.width * F64(net_columns)),
    F32(event.y / event.height * F64(net_rows)),
  )
  gaze.point_at_rind((face_point_on_net(at) else return).spot())
}

view Net() {
  var pen: Pen? = none
  live pose = bench.cheese.pose
  live pin = position_on_net(face_point_amid(gaze.spot))

  task keep_painted {
    restart on @pen, bench.looks_today, bench.overlay, @pose

    await sleep(60ms)
    await paint_net(@pen else return, bench.looks_today, bench.overlay, @pose)
  }

  <div class="net" on.pointerdown={aim_at(event)} on.pointermove={aim_at(event)}>
    <canvas
      id="net"
      role="img"
      aria-label="The six faces, unfolded"
      on.mount={@pen = element.get_context("2d")}
    ></canvas>
    <span class="top">"← top"</span>
    <span class="underside">"← against the board"</span>
    <i
      class="pin"
      style.left="{@pin.x * 100 / F32(net_columns)}%"
      style.top="{@pin.y * 100 / F32(net_rows)}%"
    ></i>
  </div>
}

view Census() {
  live holdings = census(bench.cheese.rind)

  <p class="legend">
    if @holdings.is_empty() { "Nothing shows on the rind." }
    for holding in @holdings {
      <span><KindName kind={holding.kind}/>" {holding.percent()}%"</span>
    }
  </p>
}

view Scale(overlay: Overlay) {
  <p class="legend scale">
    {overlay.least}
    <span class="shades">
      for step in 0..shades {
        <i style.background-color="{css_color(overlay.shade(F32(step) / F32(shades)))}"></i>
      }
    </span>
    {overlay.most}
  </p>
}
