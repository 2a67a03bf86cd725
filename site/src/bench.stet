// The beast that's being worked on. It's saved at every change.
import storage
import extra/undo
import ./drawing/figure { Figure }
import ./rules/design { Design, Dial }
import ./rules/examples
import ./rules/stance

// Only :unsent outlasts a killed browser. An earlier version's save stands in until it has one.
live old_save = storage.slot("bench", Design {})

live saved =
  storage.slot("bench", @old_save.value, area: :unsent, on.outside_change: forget_history())

var history = undo.History<Design>.new()

// One drag of a slider is one step to undo, however many values it passes.
var held: Dial? = none

// The beast in the hall that the child is working on, and how many steps Undo can take before it
// goes back past the start of that work.
data Work { id: Int, steps: Size = 0 }

var work: Work? = none

pub live design = @saved.value
pub live mount = stance.mount(@design)
pub live can_undo = @history.can_undo()
pub live can_redo = @history.can_redo()
pub live working_on = @work?.id

// Opening or renaming the beast that she's already working on doesn't move the start.
pub fn work_on(id: Int) {
  let_go()
  if @working_on != id { @work = Work { id } }
}

pub fn end_work() { @work = none }

pub fn slide(dial: Dial, value: Int) {
  var changed = copy @design
  changed.set(dial, value)
  if changed == @design { return }
  if @held != dial { record_step() }
  @held = dial
  save(changed)
}

pub fn let_go() { @held = none }

pub fn redesign(changed: Design) {
  if changed == @design { return }
  record_step()
  put_on_bench(changed)
}

pub fn start_from(idea: Design) {
  end_work()
  redesign(idea)
}

pub fn surprise() { start_from(examples.surprise(Random.below(1_000_000_000))) }

pub fn step_back() {
  var earlier = copy @design
  if not @history.undo(edit earlier) { return }
  if edit @work is some(work) and work.steps > 0 { work.steps -= 1 } else { end_work() }
  put_on_bench(earlier)
}

pub fn step_forward() {
  var later = copy @design
  if not @history.redo(edit later) { return }
  count_step()
  put_on_bench(later)
}

fn record_step() {
  @history.record(@design)
  count_step()
}

fn count_step() {
  if edit @work is some(work) { work.steps += 1 }
}

fn put_on_bench(changed: Design) {
  let_go()
  save(changed)
}

// The beast is mounted and posed before it's saved. If that ever panicked, only this one change
// would be lost, whereas a saved design would blank the page again at every visit.
fn save(changed: Design) { @saved.set(Figure(stance.mount(changed)).design) }

// Otherwise, Undo here would erase what was done in another tab.
fn forget_history() {
  let_go()
  end_work()
  @history.clear()
}
