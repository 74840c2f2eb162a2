// A slider has to stay put while it's dragged, though the drag changes the page around it. This
// file and steady.css have all that keeps it still, and slider.tests and test/sliders.py check it.
//
// While a slider is held, the panels that follow it keep their room. Otherwise one above it would
// push it about, and a shorter table would make the browser scroll the page back.
import page

// The panels' heights, in pixels.
data Room { timeline: F64, inspector: F64, explanation: F64 }

var kept: Room? = none

fn measure() -> Room? {
  Room {
    timeline: try page.rect(".panel.timeline")?.height,
    inspector: try page.rect(".panel.inspector")?.height,
    explanation: try page.rect(".explanation-panel")?.height,
  }
}

// A Slider calls this as it's pressed. The window hears the release even if it has gone by then.
pub action keep_room_until_release() {
  skip if running

  @kept = measure()
  await Window.wait_for(["pointerup", "pointercancel"])
  @kept = none
}

// It goes round the panels, and hands their heights to steady.css.
pub view Frame(children: view(), ...div) {
  <div
    ...
    class.keeps-room={@kept is not none}
    style.--timeline-height="{@kept?.timeline else 0.0}px"
    style.--inspector-height="{@kept?.inspector else 0.0}px"
    style.--explanation-height="{@kept?.explanation else 0.0}px"
  >
    children()
  </div>
}
