// The page may glide on after a swipe, and a finger that lands meanwhile is only stopping it.

// No event says that a glide is over. It's taken to be once nothing has moved for this long.
const stillness = 100ms

pub live is_gliding = keep_gliding.running

action keep_gliding() {
  restart if running

  await sleep(stillness)
}

// The browser cancels a finger's pointer when it takes it over to scroll. A glide can begin once
// that finger lifts.
task begin_after_each_swipe {
  loop {
    await Window.wait_for(["pointercancel"])
    await Window.wait_for(["touchend", "touchcancel"])
    keep_gliding()
  }
}

// This hears the sliders' own panel scroll too, which the window's "scroll" doesn't.
task prolong_at_each_scroll {
  run while keep_gliding.running

  loop {
    _ = await Window.wait_for_input(false)
    keep_gliding()
  }
}
