import widgets/toasts
import widgets/tooltips
import ./conductor { Conductor }
import ./keys
import ./masthead { Masthead }
import ./performance { Performance }
import ./player
import ./shaft { Shaft }
import ./speaker { BrowserSpeaker, Speaker }
import ./workbench { Workbench }

// Nothing on the page can swap the performance for a new one, and so get round its claims.
claim never uses Performance.new except [player.performance]

with Speaker = BrowserSpeaker {}

view Page() {
  <main class="studio dark" on.keydown={keys.press(event)} on.keyup={shaft.release_key(event.code)}>
    <Masthead/>
    <div class="shaft-area"><Shaft/></div>
    <Conductor/>
    <Workbench/>
    <toasts.ToastList/>
    <tooltips.Tooltips/>
  </main>
}
