import icons { Icon }
import widgets/dialog
import widgets/shortcuts { Command }
import widgets/tabs
import widgets/toasts
import widgets/tooltips
import ./crew { CrewPanel }
import ./desk
import ./handouts { Handouts }
import ./item_editor { ItemEditor }
import ./leftovers_panel { LeftoversPanel }
import ./masthead { Masthead }
import ./outline_view { OutlinePanel }
import ./paste_dialog { PasteDialog }
import ./project_menu { ProjectDialogs }
import ./volunteer_editor { VolunteerEditor }
import ./welcome { Welcome }
import ./wrap_up { WrapUpDialog }

table Screen | label: Str {
  plan       | "Plan"
  cards      | "Handout cards"
}

type Shortcut = undo | redo

const commands = [
  Command { id: Shortcut.undo, label: "Undo", keys: "mod+z" },
  Command { id: Shortcut.redo, label: "Redo", keys: "mod+shift+z" },
]

view Page() {
  var listener = shortcuts.Listener()

  <div
    class="page"
    on.keydown={
      shortcut = @listener.press(event, commands) else return
      match shortcut {
        :undo => desk.undo()
        :redo => desk.redo()
      }
    }
  >
    <Masthead/>
    if desk.is_unreadable {
      <p class="alert warning" role="alert">
        "The project that was saved in this browser can't be read, so this is the example."
      </p>
    }
    <Welcome on.start={project_menu.start_own()}/>
    <Workspace/>
    <ProjectDialogs/>
    <WrapUpDialog/>
    <ItemEditor/>
    <PasteDialog/>
    <VolunteerEditor/>
    <dialog.ConfirmDialog/>
    <toasts.ToastList/>
    <tooltips.Tooltips/>
  </div>
}

view Workspace() {
  var screen = Screen.plan

  action print_cards() {
    skip if running

    @screen = :cards
    await next_draw()
    Window.print()
  }

  <main>
    <div class="toolbar">
      <tabs.Tabs
        id="screens"
        aria-label="Screens"
        items={Screen.all}
        selected={@screen}
        on.select={@screen = value}
      >
        view label(each) { {each.label} }
      </tabs.Tabs>
      <button disabled={desk.participants.is_empty()} on.click={wrap_up.open()}>
        <Icon name={icons.moon}/>"Wrap up"
      </button>
      <button class="primary" disabled={desk.recipients.is_empty()} on.click={print_cards()}>
        <Icon name={icons.printer}/>"Print cards"
      </button>
    </div>
    <tabs.Panel id="screens">
      match @screen {
        :plan => <div class="board">
          <div class="stack"><OutlinePanel/><LeftoversPanel/></div>
          <CrewPanel/>
        </div>
        :cards => <Handouts/>
      }
    </tabs.Panel>
  </main>
}
