// Students measure by counting squares, so these tests do too.
import test_tabs { BrowserTab, css }
import ../helpers/opening { open_healthy, open_with }
import ../helpers/reading { corners, ends, starts }
import ../rules/rhythm { Length, Rhythm }

// Each straight line of a ruling, as it's written in the path, such as "40 0V1000".
fn ruled_lines(tab: BrowserTab, selector: Str) -> List<Text> {
  path = tab.attribute(css(selector), "d") else panic("there's no ruling")
  path.split('M').list().filter(line => not line.is_empty()).map(line => "{line}")
}

fn squares_of(side: Int, length: Int) -> List<Text> {
  List.filled_by(length / side + 1, i => "{side * i} 0V1000")
    + List.filled_by(1000 / side + 1, i => "0 {side * i}H{length}")
}

// There are 96 pixels to an inch.
fn millimeters(pixels: F64) -> F64 { (pixels * 25.4 / 96.0).round_to(1) }

test "a small square is 40 ms and a large one 200 ms, and both are square" with test_tabs {
  length = each(Length.six, :eight, :ten)
  tab = open_with(Rhythm { length })
  for screen in ["Editor", "Handout"] {
    tab.click(screen)
    for (ruling, ms) in [(".small-squares", 40), (".large-squares", 200)] {
      expect ruled_lines(tab, ruling) == squares_of(ms, length.ms)
      expect starts(tab, ruling, length: length.ms) == [0]
      expect ends(tab, ruling, length: length.ms) == [length.ms]

      // The paper is as high as a second is wide.
      box = tab.bounding_box(css(ruling))
      expect (box.width / box.height).round_to(2) == F64(length.ms / 1000)
    }
  }
}

test "a small square is 0.1 mV high, as the sheet says" with test_tabs {
  tab = open_healthy()
  tab.click("Handout")
  expect tab.has_text(css(".scale"), "A small square is 40 ms by 0.1 mV.")

  // The first beat's P wave reaches 0.17 mV, its R wave 1.1 mV and its S wave -0.26 mV.
  line = corners(tab, css(".trace"))
  flat = line[0].1
  squares = [840, 996, 1020].map(time => {
    (_, height) = line.last_where(corner => corner.0 <= time) else panic("the trace starts late")
    F64(flat - height) / 40.0
  })

  expect squares == [1.7, 11.0, -2.6]
}

test "at true size, a small square is printed 1 mm each way on both sheets" with test_tabs {
  length = each(Length.six, :eight, :ten)
  tab = open_with(Rhythm { length })
  tab.click("Handout")
  tab.click("True size, 25 mm a second")
  for sheet in ["Without explanation", "With explanation"] {
    tab.click(sheet)
    tab.set_printing(true)
    box = tab.bounding_box(css(".small-squares"))
    expect millimeters(box.width) == F64(length.ms / 40) and millimeters(box.height) == 25.0
    tab.set_printing(false)
  }
}

// How long each stretch of the trace is that lies between two flat ones.
fn wave_widths(tab: BrowserTab) -> List<Int> {
  line = corners(tab, css(".trace"))
  var flats = List<(Int, Int)>()
  for i in 1..line.size {
    ((from, before), (to, after)) = (line[i - 1], line[i])
    if before == after == line[0].1 and to - from >= 20 { flats.push((from, to)) }
  }

  List.filled_by(flats.size - 1, i => flats[i + 1].0 - flats[i].1)
}

test "a QRS measures on the paper just what the answer sheet says" with test_tabs {
  width = each(20, 80, 110, 120, 150, 270, 400)
  var rhythm = Rhythm {}
  rhythm.tracks.atria.wait = 1200
  rhythm.tracks.ventricles.delay = width
  tab = open_with(rhythm)
  tab.click("Handout")
  tab.click("With explanation")
  expect tab.texts(css(".measurements dd"))[3] == "{width} ms"

  // Each of the four beats has a P wave, a QRS and a T wave.
  widths = wave_widths(tab)
  expect widths.size == 12 and [1, 4, 7, 10].all(i => widths[i] == width)
}
