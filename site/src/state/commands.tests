import test_tabs { BrowserTab, css, open_tab, role }
import ../helpers/acting { hold, junction, point_at_time, pull, upper }
import ../helpers/opening { open_healthy }
import ../helpers/reading { middles }

with test_tabs

test "an impulse can be placed, moved and deleted with the keys alone" {
  tab = open_healthy()
  tab.type("Playhead", "2300")
  tab.press("v")
  for key in ["right", "shift+left", "left", "left"] { tab.press(key) }
  expect tab.texts(css(".inspector h2")) == ["Ventricular ectopic at 2190 ms"]
  tab.press("delete")
  expect tab.count(css(".placed")) == 0
  tab.press("ctrl+z")
  expect tab.is_visible("3. Ventricular ectopic at 2190 ms")
  tab.press("ctrl+shift+z")
  expect tab.count(css(".placed")) == 0
}

test "the buttons place an impulse at the playhead too" {
  tab = open_healthy()
  tab.type("Playhead", "300")
  tab.click("Place an impulse in the junction")
  expect tab.texts(css(".inspector h2")) == ["Junctional ectopic at 300 ms"]
}

test "a held arrow carries a beat past its neighbor, as one step to undo" {
  tab = open_tab("/")
  tab.press_in("3. Atrial ectopic at 2120 ms", "enter")
  tab.key_down("left")
  for _ in 0..59 { tab.key_repeat("left") }
  tab.key_up("left")
  expect tab.texts(css(".inspector h2")) == ["Atrial ectopic at 1520 ms"]
  tab.press("ctrl+z")
  expect tab.is_visible("3. Atrial ectopic at 2120 ms") and tab.is_disabled("Undo")
}

test "a held letter places just one impulse" {
  tab = open_healthy()
  hold(tab, "v", 3)
  expect tab.count(css(".placed")) == 1
}

// It has an impulse selected, two steps to undo and two to redo.
fn open_mid_edit(browser: Str) -> BrowserTab {
  tab = open_tab("/", browser: browser)
  tab.press_in("3. Atrial ectopic at 2120 ms", "enter")
  for key in ["right", "right", "right", "right", "ctrl+z", "ctrl+z"] { tab.press(key) }
  tab
}

test "a held shortcut acts once, unless it moves an impulse, undoes or redoes" {
  commands = editor_commands + ladder_commands
  command = commands[each(0..commands.size)]
  keys = command.keys.replace("mod", "ctrl")
  (held, pressed) = (open_mid_edit("held"), open_mid_edit("pressed"))
  hold(held, keys, 1)
  pressed.press(keys)
  if command.id is :earlier(_) | :later(_) | :undo | :redo { pressed.press(keys) }
  expect held.screen() == pressed.screen()
}

test "Escape calls off a drag, and so does Undo" {
  tab = open_tab("/")
  for key in ["escape", "ctrl+z"] {
    pull(tab, 2120, 1900, upper.top)
    expect middles(tab, ".placed") == [1900, 4300]
    tab.press(key)
    point_at_time(tab, 1800, upper.top)
    tab.pointer_up()
    expect middles(tab, ".placed") == [2120, 4300] and tab.is_disabled("Undo")
  }
}

test "deleting a beat in the middle of its drag leaves the others where they were" {
  tab = open_tab("/")
  pull(tab, 2120, 1900, upper.top)
  tab.press("delete")
  point_at_time(tab, 1800, upper.top)
  tab.pointer_up()
  expect middles(tab, ".placed") == [4300]
}

test "keys that are meant for a field, a slider or the handout leave the impulses alone" {
  tab = open_tab("/")
  tab.click("Select impulse 3, Atrial ectopic")
  for key in ["a", "delete", "backspace", "left"] { tab.press_in("Title", key) }
  tab.press_in("Junction: Recovery period", "left")
  tab.press("ctrl+p")
  for key in ["a", "delete"] { tab.press(key) }
  expect tab.is_visible("Read this rhythm")
  tab.click("Editor")
  expect middles(tab, ".placed") == [2120, 4300]
}

test "P plays, and the help opens and closes" {
  tab = open_tab("/")
  tab.press("p")
  expect tab.is_visible("Pause")
  tab.press("?")
  expect tab.is_visible(role(:dialog, "Help"))
  tab.press("escape")
  expect not tab.is_visible(role(:dialog, "Help"))
}

test "Delete and the arrows don't reach the old selection while a new impulse is dragged in" {
  tab = open_tab("/")
  tab.click("3. Atrial ectopic at 2120 ms")
  pull(tab, 300, 400, junction.middle)
  tab.press("left")
  tab.press("delete")
  tab.pointer_up()
  expect middles(tab, ".placed") == [2120, 4300] and tab.is_disabled("Undo")
}

expect in_latin(KeyEvent { key: "ش", code: "KeyA" }).key == "a"
expect in_latin(KeyEvent { key: "q", code: "KeyA" }).key == "q"
expect in_latin(KeyEvent { key: "Delete", code: "Delete" }).key == "Delete"
expect in_latin(KeyEvent { key: "؟", code: "Slash", shift: true }).key == "?"

test "every shortcut that's a letter or a sign can be typed with an Arabic layout" {
  // This is what the keys from A to Z type, and then the shifted slash.
  var events = List<KeyEvent>()
  for i, key in "ش لا ؤ ي ث ب ل ا ه ت ن م ة ى خ ح ض ق س ف ع ر ص ء غ ئ".split(' ').list() {
    events.push(KeyEvent { key, code: "Key{Char(u8(65 + i))}" })
  }

  events.push(KeyEvent { key: "؟", code: "Slash", shift: true })
  typed = events.map(event => in_latin(event).key)
  keys = editor_commands.map(command => "{command.keys.cut_last('+').1 else command.keys}")
  expect keys.filter(key => key.size == 1 and not typed.has(key)) == []
}
