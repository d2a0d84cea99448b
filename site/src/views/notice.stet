// Tells the visitor that their save couldn't be read. It has a row of its own, and covers nothing.
import icons { Icon }
import ../keeper

pub view UnreadSaveNotice() {
  var is_shown = false

  // A screen reader announces an alert that's added to a page, but may skip one that came with it.
  task appear {
    await next_draw()
    @is_shown = keeper.was_save_unreadable
  }

  if @is_shown {
    <div class="alert warning unread">
      <p role="alert">
        "Your saved cellar couldn't be read, so this is a fresh batch. The old save has been kept."
      </p>
      <button class="ghost icon" aria-label="Dismiss" on.click={@is_shown = false}>
        <Icon name={icons.x}/>
      </button>
    </div>
  }
}
