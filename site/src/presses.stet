// Knows when a press can't have been aimed at the slider that it lands on.

// The page may glide on after a swipe, and a finger that lands meanwhile is only stopping it.
pub live is_page_gliding = glide.running

action glide() {
  restart if running

  await sleep(100ms)
}

task notice_swipes {
  loop {
    await Window.wait_for(["pointercancel"])
    await Window.wait_for(["touchend", "touchcancel"])
    glide()
  }
}

// This hears the sliders' own panel scroll too, which the window's "scroll" doesn't.
task follow_the_glide {
  run while glide.running

  loop {
    _ = await Window.wait_for_input(false)
    glide()
  }
}
