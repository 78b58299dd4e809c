// The page's layouts, and when each applies. Nothing else asks how large the window is. The views
// wear the classes that are named here, and the style sheets say what those look like.
import browser
import ./board/layout { Shape }

// The page is always in one of these four. Layouts that share a class share its styles, and
// `compact` is for the smaller hunters, dice, plan and ending that all but the first have.
table PageLayout | classes: Literal {
  // The net is beside a full-size panel.
  roomy          | "roomy"
  // The net is beside a narrow panel.
  snug           | "compact snug"
  // The title, the hunters, the net and the dice go one above another.
  stacked        | "compact stacked"
  // The same, but with the hunters up beside the title.
  squat          | "compact stacked squat"
}

// What a window may be, and why that matters. window.tests tries both sides of each of these sizes.
table Condition             | query: Str {
  // The net is larger above the dice than it would be beside them.
  upright                   | "(orientation: portrait)"
  // There's no room for the net beside even a narrow panel.
  too_narrow_for_two        | "(width < 40rem)"
  // A stacked net would be too small to read if the hunters kept a row to themselves.
  too_short_for_hunters     | "(height <= 50rem)"
  // A full-size panel would run off the bottom.
  too_short_for_panel       | "(height <= 32rem)"
  // Beside a full-size panel, the wide board's tags would be under 24 pixels high.
  too_narrow_for_panel      | "(width < 54rem)"
  // They would be even beside a narrow one.
  too_narrow_for_wide_board | "(width < 48rem)"
  // A phone that's held sideways may have smaller tags than that, so that it needn't scroll.
  sideways_phone            | "(height <= 450px)"
  // The toolbar's words wouldn't fit.
  too_narrow_for_words      | "(width <= 40rem)"
  // "New net" wouldn't show all its buttons, which a touch screen makes larger.
  small_phone               | "(width <= 30rem) and (height <= 50rem)"
}

fn window_is(condition: Condition) -> Bool { Window.matches_media(condition.query) }

fn layout_for_window() -> PageLayout {
  if window_is(:upright) or window_is(:too_narrow_for_two) {
    return if window_is(:too_short_for_hunters) { :squat } else { :stacked }
  }

  if window_is(:too_short_for_panel) or window_is(:too_narrow_for_panel) { :snug } else { :roomy }
}

// Beside a narrow panel, the wide board is only for a window that's short and wide.
fn shape_for_window() -> Shape {
  match layout_for_window() {
    :roomy => :wide
    :snug if window_is(:sideways_phone) => :wide
    :snug if window_is(:too_short_for_panel) and not window_is(:too_narrow_for_wide_board) => :wide
    :snug | :stacked | :squat => :tall
  }
}

// The toolbar and "New net" each have a smaller form too, which goes by sizes of its own.
pub data Classes { page: Literal, toolbar: Literal, picker: Literal }

fn classes_for_window() -> Classes {
  Classes {
    page: layout_for_window().classes,
    toolbar: if window_is(:too_narrow_for_words) { "icons-only" } else { "" },
    picker: if window_is(:small_phone) { "tight" } else { "" },
  }
}

pub var classes = classes_for_window()
pub var board_shape = shape_for_window()

// Printing or a new font size can change a condition too, and the styles follow that.
task restyle {
  for condition in Condition.all {
    window.match_media(condition.query).on_change(_ => @classes = classes_for_window())
  }
}

// Only a resize lays the net out again, so a printout has the board that's on the screen.
task reshape {
  loop {
    await Window.wait_for(["resize"])
    @board_shape = shape_for_window()
  }
}
