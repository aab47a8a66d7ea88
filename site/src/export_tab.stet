// Shows what a game would be given, and offers it as a ZIP.
import fields
import icons { Icon }
import unicode
import extra/data_table
import ./cues { Cue }
import ./exporter
import ./report { MissingRoutes }
import ./score { Band, Score }
import ./studio
import ./usage

// A band's field has the clip that's next for that band.
data Row { clip: Text, beats: Int, ground: Text, storm: Text, orbit: Text }

Row is fields.Fields

fn row_of(cue: Cue) -> Row {
  Row {
    clip: stem(cue.file),
    beats: cue.beats,
    ground: stem(cue.next.ground),
    storm: stem(cue.next.storm),
    orbit: stem(cue.next.orbit),
  }
}

fn stem(file: Str) -> Text { file.replace(".wav", "") }

pub view ExportTab() {
  live columns = [
    data_table.column("clip", "Clip", sortable: false),
    data_table.column("beats", "Beats", sortable: false),
  ] + Band.all.map(band => data_table.column(band.name, "Next for {band.label}", sortable: false))
  live rows = cues.sheet_of(studio.score).clips.map(cue => row_of(cue))
  live table = data_table.table(@rows, row => row.clip, @columns, query: data_table.Query {
    page_size: @rows.size,
  })

  <div class="export">
    <Controls/>
    <MissingRoutes/>
    for i, notice in unused_link_notices(studio.score) key i { <p class="unused">{notice}</p> }
    <data_table.Table table={@table} label="Clips" class="in-pane"/>
    <p class="note">
      "A loop is cut at its exits, and a link is one clip. When a clip's beats are over, "
      "a game lets it ring on, and starts the next one for the band that it's in by then."
    </p>
  </div>
}

view Controls() {
  fn cancel() {
    exporter.cancel()
    Window.focus("download-for-a-game")
  }

  <div class="controls">
    <button
      id="download-for-a-game"
      class="primary"
      aria-busy={exporter.download.running}
      on.click={exporter.download(studio.score)}
    >
      <Icon name={icons.download}/>
      "Download for a game"
    </button>
    if exporter.download.running {
      <button on.click={cancel()}>"Cancel"</button>
      <progress
        aria-label="Clips done"
        max={exporter.clip_count}
        value={exporter.clips_done}
      ></progress>
    }
    <p>
      if exporter.download.running {
        "{exporter.clips_done} of {exporter.clip_count} clips done"
      } else if exporter.last_outcome is some(outcome) {
        {outcome}
      } else {
        "One ZIP has these clips, their cue sheet, the score and a guide to playing them."
      }
    </p>
  </div>
}

// Links may share a name, or have a blank one, so each is given its number too.
fn unused_link_notices(score: Score) -> List<Text> {
  var notices = List<Text>()
  for i, link in score.links {
    reason = usage.why_unused_at(score, i) else continue
    name = if unicode.trim(link.name).is_empty() { "A link with no name" } else { link.name }
    notices.push("{name} is left out (link {i + 1}). {reason.words(link)}")
  }

  notices
}
