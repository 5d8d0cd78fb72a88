// The page.
import widgets/tooltips { Tooltips }
import ./coach
import ./controls { Controls }
import ./help { Help }
import ./lab
import ./legend { Legend }
import ./stage { Stage }

view Page() {
  live advice = if lab.pace == :paused { "Time is stopped." } else { coach.advice(lab.world) }

  <main class="dark" on.keydown={help.press(event)}>
    <header><h1>"Sweeping a Crystal Clean"</h1><Help/><Legend/></header>
    <Stage/>
    <footer><p class="coach" role="status">{@advice}</p><Controls/></footer>
    <Tooltips/>
  </main>
}
