// Whether the browser has a GPU to draw with.
import gpu

// This is none until the browser has answered.
pub var is_present: Bool? = none

// A browser may take its GPU away, as after a long sleep, and then have none for a while. The world
// keeps nothing there, so it goes on from where it was.
task find {
  loop {
    @is_present = await gpu.start()
    if @is_present == true {
      await gpu.lost()
      @is_present = none
    }

    await sleep(2s)
  }
}
