// Only a phone's page scrolls. There the picture is at the top, and the controls are below it.
pub fn scroll_to_top() { Window.scroll("html", 0, 0) }
