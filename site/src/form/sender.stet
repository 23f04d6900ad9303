// For a handler that has to read more from its field or slider than Stet passes on.
import browser

pub fn sender(event: EventHandle) -> HTMLInputElement {
  browser.event_of(event)?.target?.as<HTMLInputElement>() else panic("a field sent this")
}
