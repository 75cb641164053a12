// Figures that are typed. Their fields hold text, so that a figure shows as the page prints it, and
// an entry that isn't even a number is still told what's allowed.
import widgets/toasts
import ../wording

// `read_entry` gives none for an entry that breaks the rule.
pub view Field<T: Copy + Owned>(
  label: Str,
  shown: Str,
  rule: Str,
  read_entry: fn(Str) -> T?,
  on.enter: T,
  ...input,
) {
  fn finish(text: Str) {
    match read_entry(text.trim()) {
      some(figure) => on.enter(figure)
      none => refuse(label, text, rule)
    }
  }

  <input class="entry" aria-label={label} value={shown} on.change={finish(value)} .../>
}

pub fn refuse(label: Str, entry: Str, rule: Str) {
  toasts.show(wording.refused_entry(label, entry, rule), kind: :error, duration: 10s)
}
