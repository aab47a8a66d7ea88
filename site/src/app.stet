import widgets/toasts
import widgets/tooltips
import ./conductor { Conductor }
import ./keys
import ./library
import ./masthead { Masthead }
import ./performance { Performance }
import ./player
import ./shaft { Shaft }
import ./speaker { BrowserSpeaker, Speaker }
import ./studio
import ./unsaved { AskBeforeLeaving }
import ./workbench { Workbench }

// Nothing on the page can swap the performance for a new one, and so get round its claims.
claim never uses Performance.new except [player.performance]

with Speaker = BrowserSpeaker {}

view Page() {
  <main
    class="studio dark"
    on.keydown={keys.press(event)}
    on.keyup={player.release_key(event.code)}
  >
    <Masthead/>
    <div class="shaft-area"><Shaft/></div>
    <Conductor/>
    <Workbench/>
    <toasts.ToastList/>
    <tooltips.Tooltips/>
    if player.program is :recording or studio.is_unsaved or library.is_unsaved {
      <AskBeforeLeaving/>
    }
  </main>
}
