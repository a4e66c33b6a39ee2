// The keyboard, and the sheet that explains it.
import icons { Icon }
import widgets/dialog
import widgets/shortcuts
import ./commands { Command }
import ./play

live shortcut_list = Command.all.map(id => shortcuts.Command { id, label: id.label, keys: id.key })

var listener = shortcuts.Listener()

// These keys work anywhere on the page.
pub fn press(event: KeyEvent) {
  command = @listener.press(event, @shortcut_list) else return
  if not event.repeat or command.repeats { play.run(command) }
}

// These work while the swatch has the focus.
pub fn press_on_swatch(event: KeyEvent) {
  if event.ctrl or event.alt or event.meta { return }
  match event.key {
    "ArrowUp" => play.move_cursor(:up)
    "ArrowDown" => play.move_cursor(:down)
    "ArrowLeft" => play.move_cursor(:left)
    "ArrowRight" => play.move_cursor(:right)
    "Enter" | " " => if not event.repeat { play.touch_cursor() }
    else => return
  }

  event.prevent_default()
}

pub view KeysButton() {
  var is_open = false

  <button class="ghost small" on.click={@is_open = true}>
    <Icon name={icons.keyboard}/>"Keys"
  </button>
  if @is_open {
    <dialog.Dialog aria-label="Keys" on.close={@is_open = false}>
      <h2>"Keys"</h2>
      <p>
        "Tab to the swatch, and the arrows pick a stitch. Up and down follow the cables. "
        "Enter drops that stitch, or mends its ladder."
      </p>
      <shortcuts.Sheet commands={@shortcut_list}/>
      <footer><button on.click={@is_open = false}>"Close"</button></footer>
    </dialog.Dialog>
  }
}
