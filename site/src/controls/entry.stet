// Figures that are typed. Their fields hold text, so that a figure shows as the page prints it, and
// an entry that isn't even a number is still told what's allowed.
import widgets/toasts
import ../wording

pub fn refuse(label: Str, entry: Str, rule: Str) {
  toasts.show(wording.refused_entry(label, entry, rule), kind: :error, duration: 10s)
}
