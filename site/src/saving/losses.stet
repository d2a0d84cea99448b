// What the visitor is told of a deed that couldn't be done, or couldn't be kept.
import widgets/toasts
import ../rules/cellar { Cellar, Deed }

// Each stays until the visitor dismisses it.
pub var notices = List<Text>()

pub fn dismiss(words: Str) { @notices.retain(other => other != words) }

// The cellar doesn't allow the deed. Only a full place needs explaining.
pub fn tell_of_refusal(cellar: Cellar, deed: Deed) {
  if deed is :move(recipe, place) and cellar.cheese(recipe).could_go_to(place) {
    toasts.show("The {place.title.lower_ascii()} is full.")
  }
}

// The deed was allowed when it was done, but another window's have turned out to come first.
pub fn tell_of_clash(cellar: Cellar, deed: Deed) {
  match deed {
    :wait_a_day => raise("Your wait was lost, since another window had already ended the ripening.")
    :move(recipe, _) if not cellar.cheese(recipe).is_cut => tell_of_refusal(cellar, deed)
    :move(recipe, _)
      | :turn(recipe, _)
      | :tend(recipe, _, _)
      | :cut(recipe)
      | :keep_turned(recipe, _) =>
        raise("Another window had already cut {recipe.title}, so what you did to her was lost.")
    :rinse_brush => {}
  }
}

pub fn tell_of_new_batch() {
  raise("Another window has started a new batch, so what you just did was lost.")
}

fn raise(words: Text) {
  if not @notices.has(words) { @notices.push(words) }
}
