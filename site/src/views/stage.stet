// The exhibit, and the ways to look at it.
import extra/zoomable { Zoomable }
import ../bench
import ../rules/words
import ./exhibit { Exhibit }

pub view Stage() {
  var shows_flesh = false
  var shows_labels = true
  var lit: Size? = none
  live bone_name = if @lit is some(index) { words.backbone(bench.design, index) } else { none }

  action count() {
    restart if running

    for index in 0..bench.design.backbone_count() {
      @lit = index
      await sleep(250ms)
    }
  }

  // A backbone's number means nothing once the beast has changed.
  task lose_count {
    restart on bench.design

    count.stop()
    @lit = none
  }

  <div
    class="stage dark"
    on.pointerleave={if not event.touch and not count.running { @lit = none }}
  >
    <Zoomable label="Exhibit">
      <Exhibit
        mount={bench.mount}
        shows_flesh={@shows_flesh}
        shows_labels={@shows_labels}
        lit={@lit}
        on.point={if not count.running { @lit = value }}
      />
    </Zoomable>
  </div>
  <div class="tools dark">
    <label><input type="checkbox" role="switch" checked={edit @shows_flesh}/>"Flesh"</label>
    <label><input type="checkbox" role="switch" checked={edit @shows_labels}/>"Labels"</label>
    <button class="small count" on.click={if count.running { count.stop() } else { count() }}>
      if count.running { "Stop counting" } else { "Count backbones" }
    </button>
    <p class="bone-name" role="status" aria-busy={count.running}>
      {@bone_name else "Point at a backbone to see its number."}
    </p>
  </div>
}
