// Animation, and leaving it out for those who ask for less.

// The time that the small life moves by.
pub var seconds = 0.0

task tick {
  while not prefers_stillness() {
    await sleep(30ms)
    @seconds = await Window.next_frame() / 1000
  }
}

fn prefers_stillness() -> Bool { Window.matches_media("(prefers-reduced-motion: reduce)") }

// Calls `show` at each frame, with a progress that runs from 0 to 1.
pub fn glide(time: Duration, show: fn(F32)) {
  if not prefers_stillness() { show(0) }
  start = await Window.next_frame()
  while not prefers_stillness() {
    progress = (await Window.next_frame() - start) / F64(time.ms())
    if progress >= 1 { break }
    show(F32(progress))
  }

  show(1)
}
