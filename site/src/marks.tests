// The marks that tell a safe spot from one that's in doubt or ruled out.
import test_tabs { BrowserTab, css, wait }
import ./player { aim, open_slope, point_of, probe, text_of }

with test_tabs

const safe = "Safe all day"
const in_doubt = "Still in doubt"
const ruled_out = "Ruled out"

// The beads are small, so their shapes are read on a screen with fine pixels.
fn open_sharp(code: Str) -> BrowserTab {
  tab = open_slope(code)
  tab.resize(1280, 800, pixel_ratio: 2.0)
  tab
}

// Goes by the bead's shape alone: a disc, a triangle or a cross, of whatever color.
fn on_picture(tab: BrowserTab, along: Int, depth: Int) -> Str {
  (x, y) = point_of(tab, along, depth)
  middle = tab.color_at(css("canvas"), x, y)
  covered = [(3.0, -3.0), (0.0, 3.5), (-3.0, 3.0)].map(
    ((across, down)) => tab.color_at(css("canvas"), x + across, y + down) == middle
  )
  match covered {
    [true, true, true] => safe
    [false, true, true] => in_doubt
    [true, false, true] => ruled_out
    else => "no mark"
  }
}

fn in_notebook(tab: BrowserTab, reading: Int) -> Text {
  icon = css(`tr:has([aria-label="Aim at reading ` + "{reading}" + `"]) [role=img]`)
  tab.name_of(icon)
}

test "a spot that's ruled out doesn't look like a safe one of the same steady heat" {
  set_time_limit(120s)
  tab = open_sharp("1-4821")
  probe(tab, 100, 50, 5)
  probe(tab, 130, 45, 4)
  wait(1s)
  expect text_of(tab, "tbody b") == "33.5° | 33.4°"
  expect [on_picture(tab, 100, 50), on_picture(tab, 130, 45)] == [safe, in_doubt]
  expect [1, 2].map(reading => in_notebook(tab, reading)) == [safe, in_doubt]

  probe(tab, 100, 40, 3)
  probe(tab, 100, 40, 9)
  wait(1s)
  expect text_of(tab, ".sun") == "Sun at the surface: ±17°"
  expect text_of(tab, ".finding").ends_with("This spot is too cold for an egg.")
  expect [on_picture(tab, 100, 50), on_picture(tab, 130, 45), on_picture(tab, 100, 40)]
    == [safe, ruled_out, ruled_out]
  expect [1, 2, 3, 4].map(reading => in_notebook(tab, reading))
    == [safe, ruled_out, ruled_out, ruled_out]
  aim(tab, 130, 45)
  expect text_of(tab, ".finding").ends_with("It gets both too hot and too cold for an egg.")
}
