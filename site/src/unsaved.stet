// Has the browser ask before the page is left with work that isn't saved.
import router

// It asks for as long as this is drawn.
pub view AskBeforeLeaving() {
  task ask { await router.ask_before_leaving("Leave without saving?") }
}
