// The page's state: the world, and what the person has chosen.
import ./assay { Purity }
import ./autopilot
import ./bracket { Bracket, press_saw }
import ./grip { Grip, Hand }
import ./impurity { Kind }
import ./notebook/desk
import ./rail { Settings }
import ./seeds { Seeds }
import ./world { World }

// `rate` is how many seconds pass in the world for each real one.
pub table Pace | title: Str | rate: Int {
  paused       | "Pause"    | 0
  normal       | "1×"       | 1
  fast         | "4×"       | 4
}

// This is for when the page opens, and for nothing else.
fn first_world() -> World { World(Seeds.first()) }

pub var world = first_world()
var held = Grip()
pub var pace = Pace.normal
pub var is_automatic = true

// The one kind of speck to show, if the others are hidden.
pub var spotlight: Kind? = none
pub live bracket = Bracket(@world, @spotlight)

// These two are in cells.
pub var motor_speed = 6
pub var band_width = 12
pub live settings = Settings { speed: F32(@motor_speed), band: F32(@band_width) }

// Moves the world on by one step's worth of real time.
pub fn tick() {
  claim never uses World.discard_slab except [autopilot.act]
  claim never uses World.saw except [autopilot.act]
  claim never uses World.choose

  // Nobody wants to sit through a slow ring once they've asked for the saw.
  is_waiting = @world.phase == :cooling and not @world.rail.rings.is_empty()
  steps = if is_waiting and @pace == :normal { Pace.fast.rate } else { @pace.rate }
  for _ in 0..steps {
    if @is_automatic { autopilot.act(edit @world) }
    if @world.step(@settings) is some(reading) { desk.write(reading, @is_automatic) }
  }
}

// Taking a ring takes over from the autopilot.
pub fn grab(hand: Hand, x: F32) {
  if @world.takes_rings() { @is_automatic = false }
  @held.grab(edit @world, hand, x)
}

// The keyboard has no button to keep down, so one press takes a ring and the next lets it go.
pub fn toggle_grip() {
  if @held.is_holding(@world, :keyboard) {
    let_go(:keyboard)
  } else {
    grab(:keyboard, @world.rail.hand)
  }
}

pub fn steer(way: F32) { @held.steer(edit @world, way, @settings.speed) }
pub fn pull(hand: Hand, x: F32) { @held.pull(edit @world, hand, x) }
pub fn let_go(hand: Hand) { @held.let_go(edit @world, hand) }
pub fn choose(purity: Purity) { @world.choose(purity) }
pub fn send_ring() { @world.send_ring() }
pub fn saw() { press_saw(edit @world, edit @spotlight) }
pub fn discard_slab() { @world.discard_slab() }

pub fn set_pace(chosen: Pace) { @pace = chosen }
pub fn set_automatic(is_on: Bool) { @is_automatic = is_on }

pub fn set_motor_speed(speed: Int) {
  @motor_speed = speed
  @world.note_settings(@settings)
}

pub fn set_band_width(width: Int) {
  @band_width = width
  @world.note_settings(@settings)
}

pub fn toggle_spotlight(kind: Kind) {
  // World's own claims leave only these ways to move a speck.
  claim never uses World.step
  claim never uses World.discard_slab
  claim never uses World.new

  @spotlight = if @spotlight == kind { none } else { kind }
}
