// The page.
import widgets/tooltips { Tooltips }
import ./coach
import ./controls { Controls }
import ./lab
import ./legend { Legend }
import ./stage { Stage }

view Page() {
  live advice = if lab.pace == :paused { "Time is stopped." } else { coach.advice(lab.world) }

  <main class="dark">
    <header><h1>"Sweeping a Crystal Clean"</h1><Legend/></header>
    <Stage/>
    <footer><p class="coach" role="status">{@advice}</p><Controls/></footer>
    <Tooltips/>
  </main>
}
