// The page's state: the world, and what the person has chosen.
import ./assay { Purity }
import ./autopilot
import ./bracket { Bracket }
import ./grip { Grip, Hand }
import ./impurity { Kind }
import ./notebook/desk
import ./saw_it_off
import ./seeds { Seeds }
import ./settings { Settings }
import ./world { World }

// `rate` is how many seconds pass in the world for each real one.
pub table Pace | title: Str | rate: Int {
  paused       | "Pause"    | 0
  normal       | "1×"       | 1
  fast         | "4×"       | 4
}

// This is for when the page opens, and for nothing else.
fn first_world() -> World { World(Seeds.first()) }

pub var world = first_world()
var held = Grip()
pub var pace = Pace.normal
pub var is_automatic = true

// The one kind of speck to show, if the others are hidden.
pub var spotlight: Kind? = none
pub live bracket = Bracket(@world, @spotlight)

pub var settings = Settings { motor: 12, band: 24 }

// Moves the world on by one step's worth of real time.
pub fn tick() {
  claim never uses World.discard_slab except [autopilot.act]
  claim never uses World.saw except [autopilot.act]
  claim never uses World.choose

  // Nobody wants to sit through a slow ring once they've asked for the saw.
  is_waiting = @world.phase == :cooling and not @world.rail.rings.is_empty()
  steps = if is_waiting and @pace == :normal { Pace.fast.rate } else { @pace.rate }
  for _ in 0..steps {
    if @is_automatic { autopilot.act(edit @world) }
    if @world.step(@settings) is some(reading) { desk.write(reading, @is_automatic) }
  }
}

// Taking a ring takes over from the autopilot.
pub fn grab(hand: Hand, x: F32) {
  if @world.takes_rings() { @is_automatic = false }
  @held.grab(edit @world, hand, x)
}

// The keyboard has no button to keep down, so one press takes a ring and the next lets it go.
pub fn toggle_grip() {
  if @held.is_holding(@world, :keyboard) {
    let_go(:keyboard)
  } else {
    grab(:keyboard, @world.rail.hand)
  }
}

pub fn steer(way: F32) { @held.steer(edit @world, way, @settings.speed_in_cells()) }
pub fn pull(hand: Hand, x: F32) { @held.pull(edit @world, hand, x) }
pub fn let_go(hand: Hand) { @held.let_go(edit @world, hand) }
pub fn choose(purity: Purity) { @world.choose(purity) }
pub fn send_ring() { @world.send_ring() }
pub fn saw() { saw_it_off.press(edit @world, edit @spotlight) }
pub fn discard_slab() { @world.discard_slab() }

pub fn set_pace(chosen: Pace) { @pace = chosen }
pub fn set_automatic(is_on: Bool) { @is_automatic = is_on }

pub fn set_motor(motor: Int) { adjust(Settings { ..@settings, motor }) }
pub fn set_band(band: Int) { adjust(Settings { ..@settings, band }) }

fn adjust(chosen: Settings) {
  @settings = chosen
  @world.note_settings(chosen)
}

pub fn toggle_spotlight(kind: Kind) {
  // World's own claims leave only these ways to move a speck.
  claim never uses World.step
  claim never uses World.discard_slab
  claim never uses World.new

  @spotlight = if @spotlight == kind { none } else { kind }
}
