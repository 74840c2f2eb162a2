// A click, a drag or Delete changes only what the teacher pointed at.
import test_tabs { BoundingBox, BrowserTab, css }
import ./reading { beats, drag, open_example, stored_rhythm }

with test_tabs

fn middle(box: BoundingBox) -> (F64, F64) { (box.x + box.width / 2.0, box.y + box.height / 2.0) }

// The point is measured from the window's corner.
fn click_at(tab: BrowserTab, x: F64, y: F64) {
  strips = tab.bounding_box(css(".strips"))
  tab.point_at(css(".strips"), x - strips.x, y - strips.y)
  tab.pointer_down()
  tab.pointer_up()
}

fn selected_numbers(tab: BrowserTab) -> List<Text> { tab.texts(css(".origin.selected")) }

test "Delete and a drag take the beat whose number was pressed, and not the next" {
  tab = open_example("Atrial fibrillation")
  tab.resize(1440, 900)
  tab.type("Length", "10 s")
  drag(tab, 290, 290, 20.0, length: 10_000)
  tab.press("delete")
  expect beats(tab)[..3] == [100, 440, 660].map(at => "Fibrillation wave at {at}")
  tab.click("Undo")
  drag(tab, 290, 340, 20.0, length: 10_000)
  expect stored_rhythm(tab).impulses[..3].map(it => Int(it.at)) == [100, 340, 440]
}

test "in the densest examples, a click on the middle of each number selects its own beat" {
  set_time_limit(120s)
  (title, length, width, height, count) = each(
    ("Atrial fibrillation", "10 s", 1440, 900, 36),
    ("Atrial fibrillation", "8 s", 1366, 768, 34),
    ("Atrial flutter, 4 to 1", "10 s", 1280, 800, 49),
  )
  tab = open_example(title)
  tab.resize(width, height)
  tab.type("Length", length)
  numbers = tab.bounding_boxes(css(".natural, .placed"))
  expect numbers.size == count
  for i, number in numbers {
    (x, y) = middle(number)
    click_at(tab, x, y)
    expect selected_numbers(tab) == ["{i + 1}"]
    tab.press("escape")
  }
}
