// The rack, with a button for each cheese.
import browser
import ../art/camera { Camera }
import ../art/look { looks_of }
import ../art/easel { Pen, paint_aside }
import ../art/painter { Sitting, cut_of }
import ../bench
import ../gaze
import ../keeper
import ../rules/recipes { Recipe }
import ./backdrop { Backdrop }

const picture_size = 280

pub view Shelf() {
  <div class="shelf" role="group" aria-label="The shelf">
    for recipe in Recipe.all { <Berth recipe={recipe}/> }
  </div>
}

view Berth(recipe: Recipe) {
  var pen: Pen? = none
  live cheese = keeper.cellar.cheese(recipe)
  live name: Text = if @cheese.is_cut { "{recipe.title}, cut" } else { recipe.title }
  live is_away = @cheese.place != :open_shelf
  live sitting = Sitting {
    looks: looks_of(@cheese),
    camera: Camera(@cheese.pose),
    cut: cut_of(@cheese),
  }

  // It waits a moment, so that a brush stroke costs one picture and not dozens.
  task keep_painted {
    restart on @pen, @sitting

    await sleep(100ms)
    await paint_aside(@pen else return, @sitting, picture_size)
  }

  <button
    class="plain berth"
    aria-label={if @is_away { "{@name}, in {@cheese.place.noun}" } else { @name }}
    aria-pressed={gaze.chosen == recipe}
    on.click={bench.choose(recipe)}
  >
    // The rack itself is the open shelf.
    if @is_away {
      <span class="away"><Backdrop place={@cheese.place} width={480}/></span>
    }
    <canvas
      width={picture_size}
      height={picture_size}
      aria-hidden="true"
      on.mount={@pen = element.get_context("2d")}
    ></canvas>
    <span class="tag">
      {@name}
      if @is_away { <small>{@cheese.place.title}</small> }
    </span>
  </button>
}
