// A slider for a number of milliseconds. One pull of it, or one hold of a key, is one step to undo.
import ../state/editor
import ./steady

// `owner` completes the name for a screen reader, since several sliders share each label. An empty
// `note` keeps its line, so that the sliders below stay under the pointer when it has words.
pub view Slider(
  label: Str,
  owner: Str,
  ms: Int,
  least: Int,
  most: Int,
  detail: Str = "",
  note: Str? = none,
  is_disabled: Bool = false,
  on.slide: Int,
) {
  // The browser reports a finished change at each repeat of a key.
  var is_key_down = false

  fn let_go() {
    @is_key_down = false
    editor.end_run()
  }

  <label class="slider" class.disabled={is_disabled}>
    <span>{label}</span>
    <span class="reading">
      if not detail.is_empty() { <small>"{detail} "</small> }
      <b>"{ms} ms"</b>
    </span>
    <input
      type="range"
      aria-label="{owner}: {label}"
      aria-valuetext="{ms} ms"
      min={least}
      max={most}
      step="10"
      disabled={is_disabled}
      value={ms}
      on.pointerdown={if event.button == 0 { steady.keep_room_until_release() }}
      on.input={on.slide(value.clamp(least, most))}
      on.change={if not @is_key_down { let_go() }}
      on.keydown={@is_key_down = true}
      on.keyup={let_go()}
      on.blur={let_go()}
    />
    if note is some(words) { <small class="note">{words}</small> }
  </label>
}
