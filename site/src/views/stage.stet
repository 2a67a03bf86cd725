// The exhibit, and the ways to look at it.
import extra/zoomable { Zoomable }
import ../bench
import ./exhibit { Exhibit }

pub view Stage() {
  var shows_flesh = false
  var shows_labels = true

  <div class="stage dark">
    <Zoomable label="Exhibit">
      <Exhibit mount={bench.mount} shows_flesh={@shows_flesh} shows_labels={@shows_labels}/>
    </Zoomable>
  </div>
  <div class="tools dark">
    <label><input type="checkbox" role="switch" checked={edit @shows_flesh}/>"Flesh"</label>
    <label><input type="checkbox" role="switch" checked={edit @shows_labels}/>"Labels"</label>
  </div>
}
