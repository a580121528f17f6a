// Ways for the page tests to begin.
import json
import test_tabs { BrowserTab, css, open_tab }
import ./rules/code
import ./rules/island { Island }
import ./rules/samples
import ./rules/saves { Save }

pub fn save_of(here: Island) -> Text { "\{\"island\":{json.encode(here)}}" }

pub fn saved_in(tab: BrowserTab) -> Island {
  json.try_decode<Save>(tab.stored(:unsent, "seed-barrel") else "")?.island
    else panic("there's no save")
}

// Opens the page in a browser that has this island saved.
pub fn visit(here: Island, browser: Str = "ours") -> BrowserTab {
  tab = open_tab("/", browser: browser)
  tab.store(:unsent, "seed-barrel", save_of(here))
  tab.reload()
  tab
}

pub fn leave(tab: BrowserTab) {
  tab.click("How to play")
  tab.click("Leave this island for good")
  tab.click("Leave")
}

pub fn open_code(tab: BrowserTab, text: Str) {
  tab.click("Barrel")
  tab.type("A friend’s code", text)
  tab.click("Open")
}

pub fn open_list_from(tab: BrowserTab, friend: Island) {
  open_code(tab, code.write_list(samples.list_from(friend)))
}

// Returns the chosen list's forms that are "sent", "ready", "not-ready" or "not-here".
pub fn forms_that_are(tab: BrowserTab, standing: Str) -> List<Text> {
  tab.texts(css(".pinboard .{standing} .form-name"))
}

// Returns how many of its forms there are of each, in that order.
pub fn tally_of(tab: BrowserTab) -> List<Int> {
  ["sent", "ready", "not-ready", "not-here"].map(standing => forms_that_are(tab, standing).size)
}

// Returns the barrel's rows, as "seed 3" or "pollen 1".
pub fn rows_of(tab: BrowserTab) -> List<Text> {
  kinds = tab.texts(css(".outgoing .specimen > button.small"))
  numbers = tab.texts(css(".outgoing .specimen small"))
  List.filled_by(kinds.size, i => "{kinds[i].cut(' ').1 else ""} {numbers[i].words().list()[1]}")
}
