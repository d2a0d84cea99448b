import browser
import site
import ./art/camera { Camera }
import ./art/look { looks_of }
import ./art/painter
import ./rules/cellar { Cellar }
import ./rules/recipes { Recipe }

const config = site.Config { wasm: ["site/src/art/painter"] }

var cellar = Cellar(5)

view Page() {
  <main>
    <h1>"Day {@cellar.day}"</h1>
    <button on.click={@cellar.apply(:wait_a_day)}>"Come back tomorrow"</button>
    <div class="row">
      for recipe in Recipe.all { <Portrait recipe={recipe}/> }
    </div>
  </main>
}

view Portrait(recipe: Recipe) {
  var pen: CanvasRenderingContext2D? = none

  task paint {
    restart on @pen, @cellar.day

    context = @pen else return
    cheese = @cellar.cheese(recipe)
    pixels = painter.portrait(looks_of(cheese), Camera(cheese.pose), 600)
    context.put_image_data(ImageData(pixels, 600), 0, 0)
  }

  <canvas
    width="600"
    height="600"
    role="img"
    aria-label={recipe.title}
    on.mount={@pen = element.get_context("2d")}
  ></canvas>
}
