// The rack, with a button for each cheese.
import browser
import ../art/camera { Camera }
import ../art/look { looks_of }
import ../art/painter
import ../art/scenery { Pen, show_pixels }
import ../bench
import ../keeper
import ../rules/recipes { Recipe }

const picture_size = 300

pub view Shelf() {
  <div class="shelf" role="group" aria-label="The shelf">
    for recipe in Recipe.all { <Berth recipe={recipe}/> }
  </div>
}

view Berth(recipe: Recipe) {
  var pen: Pen? = none
  live cheese = keeper.cellar.cheese(recipe)
  live looks = looks_of(@cheese)
  live camera = Camera(@cheese.pose)

  task paint {
    restart on @pen, @looks, @camera

    show_pixels(@pen else return, painter.portrait(@looks, @camera, picture_size), picture_size)
  }

  <button
    class="plain berth"
    aria-label={recipe.title}
    aria-pressed={bench.chosen == recipe}
    on.click={bench.choose(recipe)}
  >
    <canvas
      width={picture_size}
      height={picture_size}
      aria-hidden="true"
      on.mount={@pen = element.get_context("2d")}
    ></canvas>
    <span class="tag">{recipe.title}</span>
  </button>
}
