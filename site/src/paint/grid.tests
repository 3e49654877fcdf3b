import test_tabs { BrowserTab, css, wait }
import ../helpers { open_game, pixel_of, place }
import ../rules/vector { toward }

with test_tabs

// These are for a desktop, a small window, a phone, and one that's held sideways.
const pixels = [0.34, 0.62, 0.66, 1.16]

fn texts(pixel: F64, other_text: [Vector]) -> Text {
  labels(pixel, other_text).sorted_by(it => it.at.y > -margin).map(it => it.text).join(" ")
}

test "every column and row is labeled, or every other one on a phone" {
  expect texts(each(0.34, 0.62), [])
    == "A B C D E F G H I J K L M N O 1 2 3 4 5 6 7 8 9 10 11 12 13 14 15"
  expect texts(0.66, []) == "B D F H J L N 2 4 6 8 10 12 14"
}

test "a site's name is the letter above it and the number beside it" {
  shown = labels(0.34, [])
  for site in all_sites {
    letter = shown.first_where(it => it.at.x == site.point().x)?.text else ""
    number = shown.first_where(it => it.at.y == site.point().y)?.text else ""
    expect letter + number == site.name()
  }
}

test "the labels are clear of the rim's figures, and of each other" {
  pixel = each(pixels)
  shown = labels(pixel, [])
  for label in shown {
    expect shown.count(it => it.at.distance_to(label.at) < 12.0 * pixel) == 1
    for bearing in 0..360 by 30 {
      expect label.at.distance_to(toward(F64(bearing)) * (100.0 + 26.0 * pixel)) > 25.0 * pixel
    }
  }
}

test "a label gives way to other text" {
  expect texts(0.34, [Vector { x: -70.0, y: -80.0 }]).starts_with("B C D")
}

// Returns the most green that there is along the foot of a column's letter.
fn brightest(tab: BrowserTab, x: F64) -> Int {
  wait(300ms)
  (left, top) = pixel_of(tab, x, -margin)
  List.filled_by(9, it => tab.color_at(css("canvas"), left + F64(it - 4), top + 2.0).g).max() else 0
}

test "the letters are drawn, except under the chosen mass's name" {
  tab = open_game(address: "/?cloud=deep-77")
  expect brightest(tab, 0.0) > 110 and brightest(tab, 5.0) < 70
  place(tab, 0.0, -70.0, 1)
  expect brightest(tab, 0.0) < 110 and brightest(tab, 30.0) > 110
}
