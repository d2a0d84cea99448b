// The chosen cheese, on its board under the vault.
import browser
import ../art/painter
import ../art/scenery { Pen, show_pixels, vault_height, vault_width }
import ../bench

// A picture is rough while it's changing, and is painted again in full once it's still.
const rough_size = 440
const fine_size = 1100

pub view Stage() {
  <section class="stage" aria-label="The workbench">
    <canvas
      class="vault"
      width={vault_width}
      height={vault_height}
      aria-hidden="true"
      on.mount={scenery.draw_vault(element.get_context("2d") else return)}
    ></canvas>
    <hgroup>
      <h2>{bench.chosen.title}</h2>
      <p>{bench.chosen.story}</p>
    </hgroup>
    <div class="easel">
      <canvas
        width={fine_size}
        height={fine_size}
        aria-hidden="true"
        on.mount={scenery.draw_board(element.get_context("2d") else return)}
      ></canvas>
      <Portrait/>
    </div>
  </section>
}

view Portrait() {
  var pen: Pen? = none

  fn paint(size: Size) {
    show_pixels(@pen else return, painter.portrait(bench.looks, bench.camera, size), size)
  }

  task keep_painted {
    restart on @pen, bench.looks, bench.camera

    paint(rough_size)
    await sleep(200ms)
    paint(fine_size)
  }

  <canvas
    id="portrait"
    role="img"
    aria-label="{bench.chosen.title}, on the board"
    on.mount={@pen = element.get_context("2d")}
  ></canvas>
}
