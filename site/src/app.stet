import widgets/toasts
import widgets/tooltips
import ./conductor { Conductor }
import ./keys
import ./masthead { Masthead }
import ./shaft { Shaft }
import ./speaker { BrowserSpeaker, Speaker }
import ./workbench { Workbench }

with Speaker = BrowserSpeaker {}

view Page() {
  <main class="studio dark" on.keydown={keys.press(event)} on.keyup={shaft.release_key(event.code)}>
    <Masthead/>
    <div class="shaft-area"><Shaft/></div>
    <Conductor/>
    <Workbench/>
    <toasts.ToastList/>
    <tooltips.Tooltips/>
  </main>
}
