// Figures that are typed. Their fields hold text, so that a figure shows as the page prints it, and
// an entry that isn't even a number is still told what's allowed.
import browser
import widgets/toasts
import ../wording

// An entry is finished by Enter, or by typing and then leaving the field.
// - `read_entry` gives none for an entry that breaks the rule.
// - `name` is what a refusal calls the figure, if that isn't its label.
// - With `takes_shown`, the text that's already shown counts as an entry too.
// - A caller that sets `has_typed` to false drops the entry that's under way.
pub view Field<T: Copy + Owned>(
  label: Str,
  shown: Str,
  rule: Str,
  read_entry: fn(Str) -> T?,
  name: Str? = none,
  takes_shown: Bool = false,
  edit has_typed: Bool = false,
  on.enter: T,
  ...input,
) {
  fn finish(text: Str) {
    @has_typed = false
    if text == shown and not takes_shown { return }
    match read_entry(text.trim()) {
      some(figure) => on.enter(figure)
      none => {
        refusal = wording.refused_entry(name else label, text, rule)
        toasts.show(refusal, kind: :error, duration: 10s)
      }
    }
  }

  // An `on.input` would put the field's text back after each key, so this adds its own listener.
  // A browser only reports a change if the text differs, so Enter and leaving are heard as well.
  <input
    class="entry"
    aria-label={label}
    value={shown}
    on.mount={element.on_input(_ => @has_typed = true)}
    on.change={if @has_typed { finish(value) }}
    on.keydown={if event.key == "Enter" { finish(value) }}
    on.blur={if @has_typed { finish(value) }}
    ...
  />
}
