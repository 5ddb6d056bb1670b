import json
import test_tabs { BrowserTab, css, open_tab }
import ../rules/fixtures { small_election }
import ../rules/work { Work }

pub fn open_with(work: Work) -> BrowserTab {
  tab = open_tab("/")
  tab.set_frame_rate(5)
  tab.store(:local, "darkroom", json.encode(work))
  tab.reload()
  tab
}

// Opens the small election, with two of its five batches counted.
pub fn open_small() -> BrowserTab { open_with(Work { election: small_election() }) }

pub fn text_of(tab: BrowserTab, selector: Str) -> Text { tab.texts(css(selector)).join(" | ") }
pub fn tallies(tab: BrowserTab) -> Text { text_of(tab, ".tallies dd") }
