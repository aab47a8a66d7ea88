import widgets/toasts
import widgets/tooltips
import ./conductor { Conductor }
import ./double_clicks
import ./files { ReplaceQuestion }
import ./keys
import ./library
import ./masthead { Masthead }
import ./performance { Performance }
import ./player
import ./sameness
import ./shaft { Shaft }
import ./speaker { BrowserSpeaker, Speaker }
import ./starter { starter_score }
import ./studio
import ./unsaved { AskBeforeLeaving }
import ./workbench { Workbench }

// Nothing on the page can swap the performance for a new one, and so get round its claims.
claim never uses Performance.new except [player.performance]

// A score is replaced only if it's the example, or if the answer about that very score was yes.
claim before studio.replace(lost, _) {
  sameness.is_same(lost, starter_score) or files.agrees_to_lose(lost) returned true
}

with Speaker = BrowserSpeaker {}

view Page() {
  <main
    class="studio dark"
    on.mount={double_clicks.ignore_stray_presses()}
    on.keydown={keys.press(event)}
    on.keyup={player.release_key(event.code)}
  >
    <Masthead/>
    <div class="shaft-area"><Shaft/></div>
    <Conductor/>
    <Workbench/>
    <ReplaceQuestion/>
    <toasts.ToastList/>
    <tooltips.Tooltips/>
    if player.program is :recording or studio.is_unsaved or library.is_unsaved {
      <AskBeforeLeaving/>
    }
  </main>
}
