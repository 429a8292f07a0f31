// On a phone the buttons are below the hillside, which has to be in view for what they set off.
pub fn show_hillside() { Window.scroll("html", 0, 0) }
