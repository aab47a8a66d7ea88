// Shows what the music is doing, and what it will do next.
import ./player
import ./status
import ./studio
import ./timeline { Timeline }

pub view Conductor() {
  live now = status.describe(studio.score, player.place, player.target)

  <section
    class="conductor mood-{@now.mood.name} band-{player.place.band().name}"
    aria-label="Now playing"
  >
    <header>
      <p class="counter">
        <small>"Beat"</small>
        <strong id="beat-count">{player.journey.music.count}</strong>
      </p>
      <hgroup>
        if player.transport == :unstarted {
          <h2>"Take the elevator for a ride"</h2>
          <p>
            "Drag the car up the cable. The music follows, but changes only at its marked exits."
          </p>
        } else {
          <h2>
            if player.is_playing { {@now.headline} } else { "Paused" }
          </h2>
          <p>{@now.detail}</p>
        }
      </hgroup>
      <div class="log" role="log" aria-label="Decisions">
        for entry in player.log key (entry.tick, entry.event.words()) {
          <p class.notable={entry.event is :canceled(_) | :too_late(_) | :no_route(_)}>
            <span>"Beat {entry.count}"</span>
            " {entry.event.words()}"
          </p>
        }
      </div>
    </header>
    <Timeline/>
  </section>
}
