// The trips that have been saved, newest first.
import storage
import widgets/toasts
import ./journey { Frame }
import ./samples { sample_trips }
import ./trip { Trip }

live saved = storage.slot("trips", sample_trips)

pub live trips = @saved.value

pub fn keep(frames: [Frame]) {
  recorded = trip.trip_of(Clock.now().ms(), trip.free_name(@trips), frames) else {
    toasts.show("That trip was too short to keep.")
    return
  }

  @saved.change(it => it.insert(0, recorded))
  if not @saved.has_failed {
    toasts.show("{recorded.name} is saved under Trips.", kind: :success)
  }
}
