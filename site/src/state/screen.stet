// Which of the page's two screens is showing.
import ./drag
import ./playback

pub table Screen | label: Str {
  editor         | "Editor"
  handout        | "Handout"
}

pub var current = Screen.editor

pub fn show(screen: Screen) {
  drag.cancel()
  playback.pause()
  @current = screen
}
