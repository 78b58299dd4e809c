import json
import test_tabs { BrowserTab, css, open_blank_tab }
import ./night { Night }
import ./rules/need { Face }
import ./rules/samples { sample_game }

// Opens the page on the net in rules/samples.tests, with dice that come up as given.
pub fn open_sample(rolls: [Face]) -> BrowserTab {
  tab = open_blank_tab()
  tab.store(:tab, "night", json.encode(Night {
    level: :snare,
    number: 1,
    game: sample_game(rolls),
  }))

  tab.visit("/")
  tab
}

pub fn tag(strand: Int) -> Text { css("#strand-{strand}") }
