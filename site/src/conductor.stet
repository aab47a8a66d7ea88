// Shows what the music is doing, and what it will do next.
import icons { Icon }
import ./player
import ./samples { tour }
import ./status { Piece }
import ./studio
import ./timeline { Timeline }
import ./trip { clock_text }

pub view Conductor() {
  live now = status.describe(studio.score, player.place, player.target)

  <section
    class="conductor mood-{@now.mood.name} band-{player.place.band().name}"
    aria-label="Now playing"
  >
    <header>
      <p class="counter">
        <small>"Beat"</small>
        <strong id="beat-count">{player.journey.music.count}</strong>
      </p>
      <hgroup>
        if player.transport == :unstarted {
          <h2>"Take the elevator for a ride"</h2>
          <p>
            "Drag the car up the cable. The music follows, but changes only at its marked exits."
          </p>
        } else {
          <h2>
            if player.is_playing { <Sentence pieces={@now.headline}/> } else { "Paused" }
          </h2>
          <p><Sentence pieces={@now.detail}/></p>
        }
      </hgroup>
      if player.transport == :unstarted {
        <button on.click={player.replay(player.replay_of(tour))}>
          <Icon name={icons.rocket}/>
          "Take the tour"
        </button>
      }
      <div class="log" hidden={player.transport == :unstarted} role="log" aria-label="Decisions">
        for entry in player.log key (entry.tick, entry.event.words()) {
          <p class.notable={entry.event is :canceled(_) | :too_late(_) | :no_route(_)}>
            <span>"Beat {entry.count}"</span>
            " {entry.event.words()}"
          </p>
        }
      </div>
    </header>
    <Timeline><ProgramLine/></Timeline>
  </section>
}

view Sentence(pieces: [Piece]) {
  for i, piece in pieces key i {
    match piece {
      :words(words) => "{words}"
      :name(name) => <span class="quoted"><bdi>{name}</bdi></span>
    }
  }
}

view ProgramLine() {
  live elapsed = clock_text(player.journey.frame.tick)
  live pieces: List<Piece>? = match player.program {
    :recording => [:words("Recording, {@elapsed} of at most {clock_text(trip.max_ticks)}")]
    :replaying(replay) => [
      :words("Replaying "),
      :name(replay.name),
      :words(", {@elapsed} of {clock_text(replay.altitudes.size - 1)}"),
    ]
    :driving if player.cued is none => none
    :driving if player.place is :in_link(link, _) => [
      :words("Starting once "),
      :name(link.name),
      :words(" has finished"),
    ]
    :driving => [:words("Starting on the next beat")]
  }

  if @pieces is some(pieces) {
    <p class="program" class.recording={player.is_recording}>
      <span><Sentence pieces={pieces}/></span>
      if not player.is_recording {
        <button class="link" on.click={player.end_program()}>"Stop the replay"</button>
      }
    </p>
  }
}
