// The field in which a link or a trip is renamed.
import ./unsaved { AskBeforeLeaving }

// A name is saved at Enter, or when the focus leaves it. A blank one is put back as it was.
pub view NameField(name: Str, on.rename: Text, ...input) {
  var draft: Text? = none

  fn finish() {
    if @draft.take() is some(typed) and not typed.is_blank() { on.rename(typed.trim()) }
  }

  <input
    ...
    value={@draft else name}
    on.input={@draft = value}
    on.change={finish()}
    on.blur={finish()}
  />
  if @draft is some(typed) and typed != name { <AskBeforeLeaving/> }
}
