// Tells the visitor of a save that couldn't be read, or a deed that couldn't be kept. Each notice
// has a row of its own, and covers nothing.
import browser
import icons { Icon }
import ../saving/losses
import ../saving/store

pub view Notices() {
  var is_unread_shown = false

  // A screen reader announces an alert that's added to a page, but may skip one that came with it.
  task appear {
    await next_draw()
    @is_unread_shown = store.was_save_unreadable
  }

  if @is_unread_shown {
    <Notice
      words="Your saved cellar couldn't be read, so this is a fresh batch. The old save has been kept."
      on.dismiss={@is_unread_shown = false}
    />
  }
  for words in losses.notices {
    <Notice words={words} on.dismiss={losses.dismiss(words)}/>
  }
}

view Notice(words: Str, on.dismiss) {
  <div class="alert warning notice" on.mount={element.scroll_into_view(block: :nearest)}>
    <p role="alert">{words}</p>
    <button class="ghost icon" aria-label="Dismiss" on.click={on.dismiss()}>
      <Icon name={icons.x}/>
    </button>
  </div>
}
