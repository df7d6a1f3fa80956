// The heading of the day on show.

pub const id: HtmlName = "headline"

// A control that changes the day often removes itself, so it passes the focus on to the new
// heading.
pub fn focus() { Window.focus(id) }
