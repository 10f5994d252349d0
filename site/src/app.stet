import widgets/dialog
import widgets/shortcuts { Command }
import widgets/toasts
import widgets/tooltips
import ./crew { CrewPanel }
import ./desk
import ./flags { LeftoversPanel }
import ./item_editor { ItemEditor }
import ./masthead { Masthead }
import ./outline_view { OutlinePanel }
import ./volunteer_editor { VolunteerEditor }

type Shortcut = undo | redo

const commands = [
  Command { id: Shortcut.undo, label: "Undo", keys: "mod+z" },
  Command { id: Shortcut.redo, label: "Redo", keys: "mod+shift+z" },
]

view Page() {
  var listener = shortcuts.Listener()

  <div
    class="page"
    on.keydown={
      shortcut = @listener.press(event, commands) else return
      match shortcut {
        :undo => desk.undo()
        :redo => desk.redo()
      }
    }
  >
    <Masthead/>
    <main>
      <div class="board">
        <div class="stack"><OutlinePanel/><LeftoversPanel/></div>
        <CrewPanel/>
      </div>
    </main>
    <ItemEditor/>
    <VolunteerEditor/>
    <dialog.ConfirmDialog/>
    <toasts.ToastList/>
    <tooltips.Tooltips/>
  </div>
}
