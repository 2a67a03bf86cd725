import icons { Icon }
import widgets/toasts
import ./bench
import ./presses
import ./views/controls { Controls }
import ./views/gallery { Gallery }
import ./views/plaque { Plaque }
import ./views/see_saw { SeeSawSection }
import ./views/stage { Stage }

// No index, sum or division on the page can fail, in its rules, its views or its handlers.
must only panic explicitly

view Page() {
  <main class="museum" on.pointerup={presses.end(event)} on.pointercancel={presses.cancel()}>
    <header>
      <hgroup>
        <h1>"The Museum Skeleton"</h1>
        <p>"Stretch a dinosaur of your own, and see how it has to stand."</p>
      </hgroup>
      <div class="row">
        <button class="ghost" disabled={not bench.can_undo} on.click={bench.step_back()}>
          <Icon name={icons.undo_2}/>"Undo"
        </button>
        <button class="ghost" disabled={not bench.can_redo} on.click={bench.step_forward()}>
          <Icon name={icons.redo_2}/>"Redo"
        </button>
        <button class="ghost wide-only" on.click={Window.print()}>
          <Icon name={icons.printer}/>"Print"
        </button>
        <button on.click={bench.surprise()}><Icon name={icons.dices}/>"Surprise me"</button>
      </div>
    </header>
    <div class="workshop">
      <Stage/>
      <Controls/>
      <Plaque mount={bench.mount}/>
      <SeeSawSection mount={bench.mount}/>
    </div>
    <Gallery/>
    <toasts.ToastList/>
  </main>
}
