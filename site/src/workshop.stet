// The page for someone who's making a maze, with a tab for each step.
import icons { Icon }
import widgets/shortcuts
import widgets/tabs
import ./draw_step { DrawStep }
import ./echo_step { EchoStep }
import ./print_step { PrintStep, Printout }
import ./solve_step { SolveStep }
import ./studio

table Step | label: Str | invitation: Str {
  draw     | "Draw"     | "Draw a line"
  echo     | "Echo"     | "Send an echo through it"
  solve    | "Solve"    | "Try solving it"
  print    | "Print"    | "Print it or send it"
}

type Command = undo | redo

const commands = [
  shortcuts.Command { id: Command.undo, label: "Undo", keys: "mod+z" },
  shortcuts.Command { id: Command.redo, label: "Redo", keys: "mod+shift+z" },
]

pub view Workshop() {
  var step = Step.draw
  var listener = shortcuts.Listener()

  live closed_steps = Step.all.filter(it => it != :draw and studio.maze is none).map(it => Int(it))

  // Another of the browser's tabs can take the maze away at any step.
  task return_to_drawing {
    run while studio.maze is none

    @step = :draw
  }

  fn press(event: KeyEvent) {
    if @step != :draw { return }
    match (@listener.press(event, commands) else return) {
      :undo => studio.go_back()
      :redo => studio.go_forward()
    }
  }

  <main class="studio" on.keydown={press(event)}>
    <header>
      <hgroup>
        <h1>"The " <em>"Line"</em> " Becomes a Maze"</h1>
        <p>"Draw a secret picture. It will be the only way through."</p>
      </hgroup>
      <tabs.Tabs
        id="steps"
        aria-label="Steps"
        items={Step.all}
        selected={@step}
        disabled={@closed_steps}
        on.select={@step = value}
      >
        view label(tab) { {tab.label} }
      </tabs.Tabs>
    </header>
    <tabs.Panel id="steps" class="step">
      match (@step, studio.maze) {
        (:draw, _) | (_, none) => <DrawStep><Onward to={:echo} step={edit @step}/></DrawStep>
        (:echo, some(maze)) => <EchoStep maze={maze}>
          <Onward to={:solve} step={edit @step}/>
        </EchoStep>
        (:solve, some(maze)) => <SolveStep maze={maze} solver={:maker}>
          <Onward to={:print} step={edit @step}/>
        </SolveStep>
        (:print, some(maze)) => <PrintStep maze={maze}/>
      }
    </tabs.Panel>
    <Printout maze={studio.maze}/>
  </main>
}

view Onward(to: Step, edit step: Step) {
  <button
    class="primary"
    disabled={studio.maze is none}
    on.click={
      @step = to
      Window.scroll_into_view("steps")
    }
  >
    {to.invitation}<Icon name={icons.arrow_right}/>
  </button>
}
