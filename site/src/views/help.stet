// Offers changes to a beast that's on four legs.
import worker
import ../bench
import ../rules/advice { Advice, Change, advise }
import ../rules/design { Design }
import ../rules/stance { Mount }

// Give this its beast's design as a key. Then any change drops the offers, and stops a search.
pub view Help(mount: Mount) {
  var answer: Advice? = none

  action ask() {
    skip if running

    @answer = none
    beast = mount

    // If the worker's script can't be loaded, a short pause is better than no help.
    @answer = await worker.run(() => advise(beast)) else advise(beast)
  }

  <div class="help">
    <button class="primary" on.click={ask()}>"Help it stand on two legs"</button>
    <div role="status">
      if ask.running { <p>"Thinking…"</p> }
      if @answer is some(found) { <Offers found={found} design={mount.design}/> }
    </div>
  </div>
}

view Offers(found: Advice, design: Design) {
  match found {
    :works(changes) => {
      <p>"Any one of these is enough:"</p>
      for i, change in changes key i { <Offer change={change} design={design}/> }
    }
    :closer(change) => {
      <p>"No one change is enough. This gets it closer:"</p>
      <Offer change={change} design={design}/>
    }
    :stuck => <p>"No one slider brings it closer."</p>
  }
}

view Offer(change: Change, design: Design) {
  <button class="offer" on.click={bench.redesign(change.applied_to(design))}>
    {change.label(design)}
  </button>
}
