// The patch under the lens: its climate, and how each kind is doing there.
import browser
import ../art/easel { Pen }
import ../art/microbes { draw_microbes, lens_size }
import ../bench
import ../gaze
import ../keeper
import ../motion
import ../rules/cube { Face }
import ../rules/figures { gauge_figure }
import ../rules/forecast { forecast }
import ../rules/kinds { Kind, Level, percent }
import ../rules/outlook { outlook }
import ../rules/patch { Patch }
import ./swatch { KindName }

pub table where_is(side: Face) -> Str {
  :top    => "on top"
  :front  => "on the front"
  :right  => "on the right"
  :back   => "on the back"
  :left   => "on the left"
  :bottom => "against the board"
}

pub view Lens() {
  live spot = bench.cheese.pose.own_spot(gaze.spot)
  live patch = bench.cheese.rind.at(@spot)

  <section class="lens">
    <h2>"A patch {where_is(gaze.spot.face)}"</h2>
    <div class="closeup">
      <Microscope patch={@patch} seed={@spot.index()}/>
      <div>
        <Gauge name="Moisture" level={@patch.climate.moisture} color="#5aa9e0"/>
        <Gauge name="Salt" level={@patch.climate.salt} color="#d59be0"/>
        <Gauge name="Acidity" level={@patch.climate.acidity} color="#c6d655"/>
      </div>
    </div>
    if forecast(keeper.cellar, gaze.chosen, @spot) is some(words) {
      <p class="forecast">{words}</p>
    }
    <ul class="residents">
      for kind in Kind.all {
        amount = @patch.life.of(kind)
        prospects = outlook(kind, @patch, gaze.spot.face != :bottom)
        <li class.is-absent={amount == 0}>
          <KindName kind={kind}/>
          <span class="amount">
            if amount == 0 { "none" } else { "{percent(amount)}%" }
          </span>
          <span class="outlook" class.is-suited={prospects == :suited}>{prospects.words}</span>
        </li>
      }
    </ul>
  </section>
}

view Gauge(name: Str, level: Level, color: Literal) {
  <div class="gauge">
    <span>{name}</span>
    <b>{gauge_figure(level)}</b>
    <div class="track">
      <div style.width="{percent(level)}%" style.background-color={color}></div>
    </div>
  </div>
}

pub view Microscope(patch: Patch, seed: Int) {
  var pen: Pen? = none

  task keep_drawn {
    restart on @pen, patch, seed, motion.seconds

    draw_microbes(@pen else return, patch, seed, motion.seconds)
  }

  <div class="eyepiece">
    <canvas
      width={lens_size}
      height={lens_size}
      aria-hidden="true"
      on.mount={@pen = element.get_context("2d")}
    ></canvas>
  </div>
}
