// How the page fits windows of every size.
import test_tabs { BrowserTab, css, open_tab, wait }
import ./helpers {
  bite, dice_on, die, end_turn, expect_tags_on_their_ropes, hand, open_sample, open_trapped,
  open_window, pose, record_lines, saved_night, tag, warns_of_giving_up,
}
import ./rules/cuts { cheapest_cut }
import ./rules/outlook { nearest_cut }

with test_tabs

fn least_tag_height(tab: BrowserTab) -> F64 {
  heights = tab.bounding_boxes(css(".tag:not(.slack)")).map(box => box.height)
  heights.min() else panic("the net has no tags")
}

// Returns the strand that took the die.
fn place_first_die(tab: BrowserTab) -> Int {
  game = saved_night(tab).game
  face = game.die(0) else panic("the first die has gone")
  strand = List.filled_by(game.strands.size, at => Int(at)).first_where(at => game.fits(face, at))
    else panic("the first die fits nowhere")
  tab.click(die(0))
  tab.click(tag(strand))
  expect dice_on(tab, strand) == [Int(face)]
  strand
}

fn board_in_window(width: Int, height: Int) -> Text {
  tab = open_window("great-7", width, height)
  (board, dice) = (tab.bounding_box(css(".board")), tab.bounding_box(css(".tray")))
  shape = if tab.count(css(".tall-board")) == 1 { "upright" } else { "wide" }
  expect (shape == "upright") == (board.height > board.width)
  if board.y + board.height <= dice.y { return "{shape}, above" }
  expect board.x + board.width <= dice.x
  "{shape}, beside"
}

test "the window's size settles which board shows, and whether it's above the dice or beside them" {
  set_time_limit(2m)
  (width, height, board) = each(
    (639, 400, "upright, above"),
    (900, 900, "upright, above"),
    (767, 451, "upright, beside"),
    (863, 513, "upright, beside"),
    (640, 400, "wide, beside"),
    (767, 450, "wide, beside"),
    (768, 451, "wide, beside"),
    (863, 512, "wide, beside"),
    (864, 513, "wide, beside"),
    (901, 900, "wide, beside"),
  )
  expect board_in_window(width, height) == board
}

// The page's layout, and then the smaller forms that the toolbar and "New net" have in it.
fn classes_after_resize(width: Int, height: Int) -> Text {
  tab = open_sample([])
  tab.click("New net")
  tab.resize(width, height)
  classes = [".table", ".toolbar", ".picker"].map(part => tab.attribute(css(part), "class") else "")
  names = classes.join(" ").split(' ').list()
  names.filter(name => name is not "" | "dark" | "table" | "toolbar" | "picker").join(" ")
}

test classes_after_resize {
  864, 513 => "roomy"
  901, 900 => "roomy"
  863, 513 => "compact snug"
  864, 512 => "compact snug"
  641, 400 => "compact snug"
  640, 400 => "compact snug icons-only"
  639, 400 => "compact stacked squat icons-only"
  800, 800 => "compact stacked squat"
  800, 801 => "compact stacked"
  481, 800 => "compact stacked squat icons-only"
  480, 800 => "compact stacked squat icons-only tight"
  480, 801 => "compact stacked icons-only"
}

test "in a small window, tags are 24 pixels high and a die can be placed" {
  set_time_limit(2m)
  (width, height) = each((320, 320), (412, 400), (568, 320), (560, 540), (683, 650), (800, 600))
  tab = open_window("great-7", width, height, has_touch: each(false, true))
  expect least_tag_height(tab) >= 24.0
  expect not tab.overflows_horizontally(css("html"))
  _ = place_first_die(tab)
}

test "a die, the chalk and the hand stay as they were while the window changes" {
  set_time_limit(2m)
  tab = open_window("great-7", 1280, 800)
  bitten = place_first_die(tab)
  tab.click(tag(27))
  (placed, left) = (dice_on(tab, bitten), hand(tab))
  for (width, height) in [(412, 400), (390, 844), (1280, 800)] {
    tab.resize(width, height)
    wait(1s)
    expect dice_on(tab, bitten) == placed and hand(tab) == left
    expect tab.count(css(".tag.chalked")) == 1 and tab.count(css("#strand-27.chalked")) == 1
    expect_tags_on_their_ropes(tab)
  }
}

test "on a phone, the largest net and the dice are on the screen together" {
  tab = open_tab("/?net=great-3")
  tab.resize(390, 740)
  wait(1s)
  expect not tab.overflows_horizontally(css("html"))
  boxes = tab.bounding_boxes(css(".tag, .rolled, .throws button, .toolbar button"))
  for at, box in boxes {
    expect box.x >= 0.0 and box.x + box.width <= 390.0 and box.y + box.height <= 740.0
    expect box.height >= 28.0 and not boxes[..at].any(other => other.overlaps(box))
  }
}

// At 375 by 667 these parts all show at once, and leave the board at least 416 pixels of height.
fn expect_fit_on_small_phone(tab: BrowserTab, parts: Str, count: Int) {
  expect not tab.overflows_horizontally(css("html"))
  expect tab.bounding_box(css(".table")).height <= 667.0
  expect tab.bounding_box(css(".board")).height >= 416.0
  boxes = tab.bounding_boxes(css("h1, .toolbar, .horizon, .board, {parts}"))
  expect boxes.size == 4 + count
  for at, box in boxes {
    expect box.y >= 0.0 and box.y + box.height <= 667.0
    expect not boxes[..at].any(other => other.overlaps(box))
  }
}

test "on a small phone, the longest lines and a loser's buttons show without scrolling" {
  set_time_limit(2m)
  (name, line_count) = each(("great-1", 3), ("great-1-trapper", 4))
  tab = open_tab("/?net={name}")
  pose(tab, 375, 667)
  expect_fit_on_small_phone(tab, ".hand, .advice, .trapper-line p, .planner p", line_count)
  for at in cheapest_cut(saved_night(tab).game.strands).strands { tab.click(tag(at)) }
  for _ in 0..10 {
    expect tab.has_text(css(".planner"), "This cut would free him.")
    expect_fit_on_small_phone(tab, ".hand, .advice, .trapper-line p, .planner p", line_count)
    end_turn(tab)
  }

  expect_fit_on_small_phone(tab, ".summary, .cut, .again button", 5)
}

test "on a small phone, the longest refusal and a winner's buttons show without scrolling" {
  tab = open_trapped([4, 4, 4, 6, 1, 4, 3, 5, 4, 2, 4, 4, 4])
  pose(tab, 375, 667)
  for turn, (first, second) in [(2, 1), (1, 1), (3, 3)] {
    end_turn(tab)
    bite(tab, 0, first)
    if turn == 1 {
      bite(tab, 2, 1)
      expect tab.has_text(css(".advice"), "That die won't fit. Needs three dice showing 1, 3 or 5.")
      expect_fit_on_small_phone(tab, ".hand, .advice, .trapper-line p, .planner p", 4)
    }

    bite(tab, 1, second)
  }

  expect_fit_on_small_phone(tab, ".stars, .summary, .cut, .again button", 6)
}

test "on a small phone, New net shows its warning and all its buttons without scrolling" {
  tab = open_window("great-7", 375, 667, has_touch: each(false, true))
  tally = `{"finished":1700,"freed":1400,"perfect":1200}`
  tab.store(
    :local,
    "record",
    "\{\"levels\":\{\"snare\":{tally},\"net\":{tally},\"great\":{tally}}}",
  )
  tab.reload()
  end_turn(tab)
  tab.click("New net")
  expect warns_of_giving_up(tab)
  expect record_lines(tab) == List.filled(3, "Freed 1400 of 1700, 1200 with three stars")

  // A dialog that scrolls shows less of its padding below what it holds than above.
  (frame, picker) = (tab.bounding_box(css("dialog")), tab.bounding_box(css(".picker")))
  (above, below) = (picker.y - frame.y, frame.y + frame.height - picker.y - picker.height)
  expect frame.y >= 0.0 and frame.y + frame.height <= 667.0 and 0.0 <= above < below + 1.0
  expect not tab.overflows_horizontally(css("dialog")) and tab.count(css(".picker button")) == 5
  tab.click("Call the trapper into this game")
  expect_fit_on_small_phone(tab, ".hand, .advice, .trapper-line p, .planner p", 4)
}

test "on a phone held sideways, all the controls show without scrolling" {
  set_time_limit(2m)
  (width, height, board_width) =
    each((640, 360, 301.0), (667, 375, 328.0), (844, 390, 486.0), (932, 430, 538.0))
  tab = open_window("great-7-trapper", width, height, has_touch: true)
  expect tab.bounding_box(css(".board")).width.round() >= board_width

  // The plan's line is at its longest for a whole cut, and then has "Clear" beside it.
  for chalk in [List<Int>(), nearest_cut(saved_night(tab).game).strands] {
    for at in chalk { tab.click(tag(at)) }
    expect tab.bounding_box(css(".table")).height <= F64(height)
    boxes = tab.bounding_boxes(css(".toolbar button, .tray, .trapper-line, .planner"))
    expect boxes.size == 7
    for box in boxes {
      expect box.x >= 0.0 and box.x + box.width <= F64(width)
      expect box.y >= 0.0 and box.y + box.height <= F64(height)
    }
  }
}

// These lie on both sides of each size in page_layout.stet, and at some between.
const window_widths = [320, 321, 412, 480, 481, 639, 640, 641, 700, 767, 768, 863, 864, 1024]
const window_heights = [320, 450, 451, 512, 513, 640, 800, 801]

// The page clips what spills over its sides, so it's not enough that it doesn't scroll sideways.
fn faults_in_window(tab: BrowserTab, width: Int, height: Int) -> List<Text> {
  tab.resize(width, height)
  var found = List<Text>()
  page = tab.bounding_box(css(".table"))
  if tab.overflows_horizontally(css("html, .panel, .panel section, .panel button:not(.rolled)")) {
    found.push("something is too wide")
  }

  boxes = tab.bounding_boxes(css(".board, .horizon, h1, .panel p, button:not(.tag)"))
  for at, box in boxes {
    is_within = box.x >= -0.5
      and box.x + box.width <= page.x + page.width + 0.5
      and box.y >= page.y
      and box.y + box.height <= page.y + page.height
    if not is_within { found.push("{box} is off the page") }
    if boxes[..at].any(other => other.overlaps(box)) { found.push("{box} is on something else") }
  }

  may_be_small = width >= 640 and height <= 450
  tags = tab.bounding_boxes(css(".tag:not(.slack, .over), .tag.shown"))
  if not may_be_small and tags.any(box => box.height < 24.0) { found.push("the tags are small") }
  found.map(fault => "at {width} by {height}, {fault}")
}

test "in any window, tags can be read and every control is on the page" {
  set_time_limit(5m)
  tab = open_window("great-7-trapper", 1280, 800, has_touch: each(false, true))
  tab.click(tag(1))

  // The last turn has the longest label on its button, and after it comes the ending.
  for _ in 0..each(9, 10) { end_turn(tab) }
  for width in window_widths {
    expect window_heights.flat_map(height => faults_in_window(tab, width, height)) == []
  }
}

test "in any window, the dialogs' buttons can be reached" {
  set_time_limit(2m)
  (width, height) = each((320, 320), (568, 320), (844, 390))
  tab = open_window("great-7", width, height, has_touch: each(false, true))
  for name in ["Rules", "New net"] {
    tab.click(name)
    frame = tab.bounding_box(css("dialog"))
    expect frame.x >= 0.0 and frame.x + frame.width <= F64(width)
    expect frame.y >= 0.0 and frame.y + frame.height <= F64(height)
    expect not tab.overflows_horizontally(css("dialog"))
    tab.click("Back to the net")
    expect tab.count(css("dialog")) == 0
  }
}
