import widgets/toasts
import ./draw_board { DrawBoard }

view Page() {
  <main class="studio">
    <header>
      <hgroup>
        <h1>"The " <em>"Line"</em> " Becomes a Maze"</h1>
        <p>"Draw a secret picture. It will be the only way through."</p>
      </hgroup>
    </header>
    <div class="step"><DrawBoard shows_line={true}/></div>
    <toasts.ToastList/>
  </main>
}
