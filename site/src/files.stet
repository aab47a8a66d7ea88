// Takes a score in and out of the page, and asks before someone's own score is replaced.
import browser
import json
import widgets/dialog
import widgets/toasts
import ./sameness
import ./score { Score }
import ./starter { starter_score }
import ./studio
import ./tidying

pub const score_file_name = "space-elevator-score.json"

type Answer = download_first | replace | cancel

var question: Text? = none
var answer: Answer? = none

pub fn score_text(score: Score) -> Text { json.pretty(json.encode(score)) }

pub fn download_score() {
  Files.download(File([score_text(studio.score)], score_file_name))
}

pub action open_score(file: File) {
  queue if running

  text = await Files.read_text(file) else ""
  opened = json.try_decode<Score>(text) else {
    toasts.show(
      "{Files.name(file)} isn't a score from this page, so nothing has changed.",
      kind: :error,
    )
    return
  }

  name = Files.name(file)
  replace_score(tidying.tidied(opened), "the one in {name}", "Opened {name}.")
}

// `successor` names the next score in the question.
pub action replace_score(next: Score, successor: Text, notice: Text) {
  queue if running

  present = copy studio.score
  if sameness.is_same(present, next) { return toasts.show(notice) }
  if sameness.is_same(present, starter_score) or await agrees_to_lose(present, successor) {
    if studio.replace(present, next) { toasts.show("{notice} Undo brings back the last score.") }
  }
}

// An answer is about the score as it was when the question opened, so any change makes it void.
fn agrees_to_lose(present: Score, successor: Str) -> Bool {
  @answer = none
  @question = "Replace your score with {successor}?"
  await until @answer is not none or studio.score != present
  has_changed = studio.score != present
  await until @answer is not none
  @question = none

  if @answer == :cancel { return false }
  if @answer == :download_first { download_score() }
  if has_changed {
    toasts.show(
      "The score had changed while the question was open, so it wasn't replaced.",
      kind: :warning,
    )
  }

  not has_changed
}

pub view ReplaceQuestion() {
  if @question is some(question) {
    <dialog.AlertDialog key={question} aria-label={question} on.close={@answer = :cancel}>
      <h2>{question}</h2>
      <p>"Undo can bring your score back, but not after a reload or an edit in another tab."</p>
      <footer>
        <button class="primary" on.click={@answer = :download_first}>"Download it first"</button>
        <button class="danger" on.click={@answer = :replace}>"Replace it"</button>
        <button autofocus on.click={@answer = :cancel}>"Cancel"</button>
      </footer>
    </dialog.AlertDialog>
  }
}
