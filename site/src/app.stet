import icons { Icon }
import widgets/dialog
import widgets/shortcuts { Command }
import widgets/tabs
import widgets/toasts
import widgets/tooltips
import ./views/catalog_table { Catalog }
import ./views/file_buttons { FileButtons }
import ./views/guide { GuideButton }
import ./views/measuring { Measuring }
import ./views/plates { Plates }
import ./workspace { Screen }

type Shortcut = undo | redo

const commands: List<Command<Shortcut>> = [
  Command { id: :undo, label: "Undo", keys: "mod+z" },
  Command { id: :redo, label: "Redo", keys: "mod+shift+z" },
]

view Page() {
  var listener = shortcuts.Listener()

  <div
    class="app"
    on.keydown={match @listener.press(event, commands) else return {
      :undo => workspace.undo_change()
      :redo => workspace.redo_change()
    }}
  >
    <header>
      <h1><Icon name={icons.amphora}/>"Half Section"</h1>
      <tabs.Tabs
        id="screens"
        aria-label="Screens"
        items={Screen.all}
        selected={workspace.screen}
        on.select={workspace.show(value)}
      >
        view label(screen) { {screen.label} }
      </tabs.Tabs>
      <Tools/>
    </header>
    if workspace.is_unreadable {
      <p class="alert danger unreadable" role="alert">
        "The work that's kept in this browser can't be read, so these are the samples. Open a saved copy if you have one."
      </p>
    }
    <main>
      <tabs.Panel id="screens" class="screen">
        match workspace.screen {
          :measure => <Measuring/>
          :plates => <Plates/>
          :catalog => <Catalog/>
        }
      </tabs.Panel>
    </main>
    <dialog.ConfirmDialog/>
    <toasts.ToastList/>
    <tooltips.Tooltips/>
  </div>
}

view Tools() {
  <div class="tools">
    <FileButtons/>
    <GuideButton/>
    <button
      class="ghost icon"
      aria-label="Undo"
      data-tip="Undo"
      disabled={not workspace.can_undo}
      on.click={workspace.undo_change()}
    >
      <Icon name={icons.undo_2}/>
    </button>
    <button
      class="ghost icon"
      aria-label="Redo"
      data-tip="Redo"
      disabled={not workspace.can_redo}
      on.click={workspace.redo_change()}
    >
      <Icon name={icons.redo_2}/>
    </button>
  </div>
}
