// The child's own museum hall, which is kept in the browser.
import storage
import widgets/toasts
import ./bench
import ./rules/design { Design }
import ./rules/removed { Removed }
import ./rules/roster { Hall, Resident }
import ./rules/saves

// Only :unsent outlasts a killed browser. An earlier version's save stands in until it has one.
live old_save = storage.slot("hall", Hall(), from_text: saves.read)
live saved = storage.slot("hall", @old_save.value, from_text: saves.read, area: :unsent)

// These aren't saved, so they belong to this tab, until it's reloaded.
var removed = Removed()

pub live residents = @saved.value.residents
pub live away = @removed.away_from(@saved.value)
pub live in_work = @residents.first_where(it => it.id == bench.working_on)

task follow_the_hall {
  restart on @residents

  @removed.follow(@saved.value)
  if @in_work is none { bench.end_work() }
}

pub fn name_of(design: Design) -> Text? { @residents.first_where(it => it.design == design)?.name }

pub fn add(name: Str, design: Design) {
  bench.work_on(@saved.change(hall => hall.add(name, design)))
  toasts.show("{name} is in your hall.", kind: :success)
}

pub fn open(resident: Resident) {
  bench.redesign(resident.design)
  bench.work_on(resident.id)
}

pub fn save_changes(resident: Resident, design: Design) {
  name = resident.name_with(design)
  @saved.change(hall => hall.save_changes(resident, name, design)) catch refusal {
    reason = match refusal {
      :same_as(twin) => "{twin} already has this design"
      :out_of_date => "Your hall has just changed"
    }

    toasts.show("{reason}, so the changes to {resident.name} weren't saved.", kind: :warning)
    return
  }

  // If the browser's storage is full, the slot has a notice of its own.
  if not @saved.has_failed { toasts.show("Saved the changes to {name}.", kind: :success) }
}

pub action remove(resident: Resident) {
  overlap if running

  @saved.change(hall => hall.remove(resident.id))
  @removed.add(resident)
  is_wanted = await toasts.show_with_button("{resident.name} has left your hall.", "Put it back")

  // It may be back already, with a new design.
  if is_wanted and @away.any(it => it.design == resident.design) { put_back(resident) }
}

pub fn put_back(resident: Resident) { @saved.change(hall => hall.put_back(resident)) }
