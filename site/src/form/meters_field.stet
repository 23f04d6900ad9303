// A field for a figure in whole meters.
import browser
import ./sender { sender }

// A browser drops a comma, so 30,5 would pass for 305. Stet reads `number` from the keys instead,
// but forgets a comma that she types over a selection, or that she deletes a digit after. So
// `typed` is the field's text with its comma.
pub data Entry { number: Int?, typed: Text, is_empty: Bool = false }

pub fn Entry.of(meters: Int?) -> Entry {
  number = meters else return Entry { number: none, typed: "", is_empty: true }
  Entry { number, typed: "{number}" }
}

// The figure, unless it's missing or no whole number. A comma may only set off the thousands.
pub fn Entry.meters(self) -> Int? {
  (before, after) = @typed.cut(',')
  if after is some(digits) and (before == "" or digits.size is not 0 | 3) { return none }
  @number
}

// What she has typed, now that the field has `text`. `key` is none if she deleted something. Only
// an edit at the end can be followed, since a number field doesn't say where its caret is.
fn retyped(typed: Str, key: Str?, text: Str) -> Text {
  if key == "," { return "{text}," }
  guess: Text = if key is some(it) { typed + it } else { typed.first_bytes(max(typed.size - 1, 0)) }
  if text != "" and guess.replace(",", "") == text { guess } else { text }
}

pub view MetersField(edit entry: Entry, on.typed, ...input) {
  var key: Text? = none

  // If it's no number at all, the browser gives no text, and only says that it's garbled.
  fn note_if_empty(field: HTMLInputElement) {
    @entry.is_empty = field.value == "" and not field.validity.bad_input
  }

  <input
    type="number"
    min="1"
    value={edit @entry.number}
    on.beforeinput={
      @key = browser.event_of(event.handle)?.as<browser.InputEvent>()?.data

      // A half is also written 30'5.
      if @key is some("," | "'" | "’") {
        @key = ","
        @entry.typed += ","
      }
    }
    on.input={
      field = sender(event.handle)
      @entry.typed = retyped(@entry.typed, @key.take(), field.value)
      note_if_empty(field)
      on.typed()
    }
    // Stet clears a refused entry, with no event, if a click outside the form changes the page.
    on.focus={note_if_empty(sender(event.handle))}
    ...
  />
}
