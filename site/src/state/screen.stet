// Which of the page's two screens is showing.
import ./editor
import ./playback

pub table Screen | label: Str {
  editor         | "Editor"
  handout        | "Handout"
}

pub var current = Screen.editor

pub fn show(screen: Screen) {
  editor.cancel_drag()
  playback.pause()
  @current = screen
}
