// The commands that act on the whole score.
import icons { Icon }
import uploads
import widgets/menus
import ./edits
import ./files
import ./starter { starter_score }
import ./studio

pub view ScoreTools() {
  <uploads.FileButton
    class="ghost icon"
    aria-label="Open a score"
    data-tip="Open a score"
    accept=".json,application/json"
    multiple={false}
    on.files={for file in value { files.open_score(file) }}
  >
    <Icon name={icons.folder_open}/>
  </uploads.FileButton>
  <menus.Menu class="ghost icon" aria-label="More">
    view label() { <Icon name={icons.ellipsis}/> }
    <menus.MenuItem on.click={files.download_score()}>"Download the score"</menus.MenuItem>
    <menus.MenuItem
      on.click={files.replace_score(
        edits.blank(studio.score),
        "a blank one",
        "The notes and links are cleared.",
      )}
    >
      "Start a blank score"
    </menus.MenuItem>
    <menus.MenuItem
      on.click={files.replace_score(starter_score, "the example", "The example is back.")}
    >
      "Restore the example"
    </menus.MenuItem>
  </menus.Menu>
}
