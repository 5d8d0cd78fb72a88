// The page.
import widgets/tooltips { Tooltips }
import ./controls { Controls }
import ./stage { Stage }

view Page() {
  <main class="dark">
    <header><h1>"Sweeping a Crystal Clean"</h1></header>
    <Stage/>
    <footer><Controls/></footer>
    <Tooltips/>
  </main>
}
