// The trips that have been saved, newest first.
import storage
import widgets/toasts
import ./journey { Frame }
import ./samples { sample_trips }
import ./trip { Trip }

live saved = storage.slot("trips", sample_trips)

pub live trips = @saved.value
pub live is_unreadable = @saved.is_unreadable
pub live is_unsaved = @saved.has_failed

pub fn keep(frames: [Frame]) {
  recorded = trip.trip_of(Clock.now().ms(), trip.free_name(@trips), frames) else {
    toasts.show("That trip was too short to keep.")
    return
  }

  @saved.change(it => it.insert(0, recorded))
  if not @saved.has_failed {
    toasts.show("{recorded.name} is saved under Trips.", kind: :success)
  }
}

pub fn rename(id: Int, name: Str) {
  @saved.change(
    it => for edit one in it {
      if one.id == id { one.name = name }
    }
  )
}

pub action delete(doomed: Trip) {
  overlap if running

  position = @trips.find_where(one => one.id == doomed.id) else return
  @saved.change(it => it.retain(one => one.id != doomed.id))
  if await toasts.show_with_button("{doomed.name} was deleted.", "Bring it back") {
    @saved.change(it => if not it.any(one => one.id == doomed.id) {
      it.insert(min(position, it.size), doomed)
    })
  }
}
