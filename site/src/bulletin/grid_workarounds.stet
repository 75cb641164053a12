// Each of these mends one way in which extra/data_table's grid would lose or misreport an entry.
import browser
import extra/data_table/grid
import ./source_grid { PastRow }

// A browser sends a paste to any text that's selected, and not to the focus, so this listens to the
// whole page. It captures, or the grid would paste by position first.
pub helper paste_listener(on.paste: Text) {
  var latest: ClipboardEvent? = none

  pub fn start() { document.on_paste(event => hear(event), capture: true) }

  // The grid reports typed and pasted figures alike. An event only has a current target while it's
  // being handled.
  pub fn is_under_way() -> Bool { @latest?.current_target is not none }

  fn hear(event: ClipboardEvent) {
    @latest = event
    if document.query_selector("#source :focus:not(input)") is none { return }
    event.prevent_default()
    event.stop_propagation()
    on.paste(event.clipboard_data?.get_data("text/plain") else "")
  }
}

// The line under the grid doesn't hear of a paste by year, so the words that it had then are
// hidden. They stay hidden until the next edit or paste by position, even if a Delete or a copy
// gives the same words again, since the grid keeps those keys to itself.
pub helper outdated_news() {
  var words: Text? = none

  pub fn hide(news: Str) { @words = news }
  pub fn forget() { @words = none }
  pub fn is_hidden(news: Str) -> Bool { @words == news }
}

// The grid only finishes a cell for Enter, which moves down, or Shift and Enter, which move up.
pub fn finish_on_arrow(cursor: grid.cursor<PastRow>, event: KeyEvent) {
  if not event.in_text_field or event.key is not "ArrowDown" | "ArrowUp" { return }
  cursor.press_in_editor(KeyEvent { ..event, key: "Enter", shift: event.key == "ArrowUp" })
}

// A tap leaves the grid dragging, and the next touch would then drop the figure being typed.
pub fn end_drag_after_tap(cursor: grid.cursor<PastRow>) { cursor.end_drag() }

// A press on another cell finishes an edit, which can reflow what's above. If the cell moved, the
// grid would take that for a drag, and the second half of a double click could hit another year.
pub action hold_pressed_cell_still() {
  restart if running

  pressed = document.query_selector("#source td:active") else return
  top = pressed.get_bounding_client_rect().top
  await next_draw()
  window.scroll_by(0.0, pressed.get_bounding_client_rect().top - top)
}
