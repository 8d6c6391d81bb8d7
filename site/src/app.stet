import widgets/shortcuts
import widgets/toasts
import widgets/tooltips
import ./draw_step { DrawStep }
import ./studio

type Command = undo | redo

view Page() {
  var listener = shortcuts.Listener()
  live commands: List<shortcuts.Command<Command>> = [
    shortcuts.Command { id: Command.undo, label: "Undo", keys: "mod+z" },
    shortcuts.Command { id: Command.redo, label: "Redo", keys: "mod+shift+z" },
  ]

  fn press(event: KeyEvent) {
    match (@listener.press(event, @commands) else return) {
      :undo => studio.go_back()
      :redo => studio.go_forward()
    }
  }

  <main class="studio" on.keydown={press(event)}>
    <header>
      <hgroup>
        <h1>"The " <em>"Line"</em> " Becomes a Maze"</h1>
        <p>"Draw a secret picture. It will be the only way through."</p>
      </hgroup>
    </header>
    <div class="step"><DrawStep/></div>
    <tooltips.Tooltips/>
    <toasts.ToastList/>
  </main>
}
