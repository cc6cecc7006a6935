// The help's dialog.
import widgets/dialog

var is_open = false

pub fn open() { @is_open = true }

// `children` is the list of keys.
pub view Help(children: view()) {
  if @is_open {
    <dialog.Dialog class="help" aria-label="How it works" on.close={@is_open = false}>
      // Otherwise the focus would start at Close, and the browser would scroll to that.
      <h2 tabindex="-1" autofocus>"How it works"</h2>
      <p>
        "Atoms from the vapor stick only at the edge of a layer, so a flat face can't grow. A screw defect leaves a step that's pinned at one end. It winds into a spiral, and never runs out."
      </p>
      <p>
        "Richer vapor winds it tighter and faster. Steps cancel where they meet, so the hill that turns fastest takes ground from the rest. Clouds in the vapor keep changing which one that is."
      </p>
      <p>
        "Pinning, changing or erasing a defect makes its step at once, even inside a fence: the crystal slips beneath the dirt, and no step passes between specks. Undo (Ctrl+Z or Cmd+Z) takes back a change to defects or dirt."
      </p>
      <p>
        "To find how growth depends on the vapor, turn off the clouds, and lay the ruler square across the steps near a summit. After each change, wait some 40 seconds of crystal time, or 10 at four times the speed, and press Record. The notebook plots each rate against its vapor."
      </p>
      <p>
        "Scroll or pinch to zoom. To move around, drag with two fingers or with a defect tool. When the face has the focus, the arrow keys move around, and +, − and 0 zoom."
      </p>
      children()
      <footer><button class="primary" on.click={@is_open = false}>"Close"</button></footer>
    </dialog.Dialog>
  }
}
