// Tells a first visitor what they're looking at.
import icons { Icon }
import storage

live is_dismissed = storage.slot("welcomed", false)

pub fn dismiss() { @is_dismissed.set(true) }

pub view Welcome(on.start) {
  if @is_dismissed.value { return }
  <aside class="welcome" aria-label="Welcome">
    <p>
      <strong>"An outline that cuts itself to fit whoever turns up."</strong>
      " Each color is one person's evening, counting what they must read first. This one is an "
      "example, so try adding yourself."
    </p>
    <button class="small" on.click={on.start()}>"Start your own"</button>
    <button class="small icon ghost" aria-label="Hide this note" on.click={dismiss()}>
      <Icon name={icons.x}/>
    </button>
  </aside>
}
