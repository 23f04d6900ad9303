// Where the keyboard goes as the guide moves on.

// Each step replaces the guide's buttons, so the focus goes to its heading.
pub fn on_step() { Window.focus("step") }
