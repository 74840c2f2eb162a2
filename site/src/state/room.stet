// While a slider is held, the panels that follow it keep their room. Otherwise one above it would
// push it about, and a shorter table would make the browser scroll the page back.
import page

// The panels' heights, in pixels.
pub data Room { timeline: F64, inspector: F64, explanation: F64 }

pub var kept: Room? = none

fn measure() -> Room? {
  Room {
    timeline: try page.rect(".panel.timeline")?.height,
    inspector: try page.rect(".panel.inspector")?.height,
    explanation: try page.rect(".explanation-panel")?.height,
  }
}

// The window hears the release even if the slider has gone by then.
pub action keep_until_release() {
  skip if running

  @kept = measure()
  await Window.wait_for(["pointerup", "pointercancel"])
  @kept = none
}
