// Has the browser ask before the page is left with work that isn't saved.
import router

// It asks for as long as this is drawn.
pub view AskBeforeLeaving() {
  task ask { await router.ask_before_leaving("Leave without saving?") }
}

// A name is saved at Enter, or when the focus leaves it. A blank one is put back as it was.
pub view NameField(name: Str, on.rename: Text, ...input) {
  var draft: Text? = none

  fn finish() {
    if @draft.take() is some(typed) and not typed.is_blank() { on.rename(typed.trim()) }
  }

  <input
    ...
    value={@draft else name}
    on.input={@draft = value}
    on.change={finish()}
    on.blur={finish()}
  />
  if @draft is some(typed) and typed != name { <AskBeforeLeaving/> }
}
