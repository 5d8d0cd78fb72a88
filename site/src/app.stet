// The page.
import widgets/dialog { ConfirmDialog }
import widgets/tooltips { Tooltips }
import ./autopilot
import ./coach
import ./controls { Controls }
import ./grip { Grip }
import ./help { Help }
import ./keys { KeyList }
import ./lab
import ./legend { Legend }
import ./notebook/desk
import ./notebook/notebook { Notebook }
import ./notebook/panel { Panel }
import ./saw_it_off
import ./seeds { RandomSeeds, Seeds }
import ./stage { Stage }
import ./world { World }

with Seeds = RandomSeeds {}

// The page has one world, and a slab is only thrown away by the person or by the autopilot.
claim never uses World.new except [lab.first_world]
claim never uses World.discard_slab except [lab.discard_slab, autopilot.act]

// The same goes for the saw, and only the person chooses a purity.
claim never uses World.saw except [saw_it_off.press, autopilot.act]
claim never uses World.choose except [lab.choose]

// Nothing guides a ring without saying whose hand it is.
claim never uses World.grab except [Grip.grab]
claim never uses World.pull except [Grip.pull, Grip.steer]
claim never uses World.let_go except [Grip.let_go]

// Only time passing writes a reading, and the notebook is only cleared after a yes.
claim never uses desk.write except [lab.tick]
claim never uses Notebook.write except [desk.write]
claim never uses Notebook.merge except [desk.catch_up]
claim never uses Notebook.clear except [desk.clear]
claim before desk.clear() { dialog.confirm returned true }

view Page() {
  live advice = coach.advice(lab.world, lab.spotlight, is_paused: lab.pace == :paused)

  <main class="dark" on.keydown={keys.press(event)}>
    <header><h1>"Sweeping a Crystal Clean"</h1><Help><KeyList/></Help><Panel/><Legend/></header>
    <Stage/>
    <footer><p class="coach" role="status">{@advice}</p><Controls/></footer>
    <ConfirmDialog/>
    <Tooltips/>
  </main>
}
