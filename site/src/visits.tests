// What the page tests share: ways to begin, steps to take, and ways to read the page back.
import json
import test_tabs { BrowserTab, TestFile, css, open_tab }
import ./rules/code
import ./rules/island { Island }
import ./rules/samples
import ./rules/saves { Save }

// This is spelled apart from the game's key, so that the tests fail if that ever changes.
pub const storage_key = "seed-barrel"

pub fn save_of(here: Island) -> Text { "\{\"island\":{json.encode(here)}}" }

pub fn save_text_in(tab: BrowserTab) -> Text? { tab.stored(:unsent, storage_key) }

pub fn saved_in(tab: BrowserTab) -> Island {
  json.try_decode<Save>(save_text_in(tab) else "")?.island else panic("there's no save")
}

// Writes a save as another tab would. A tab that's frozen wouldn't hear of it.
pub fn store_save(tab: BrowserTab, text: Str, is_heard: Bool = true) {
  tab.store(:unsent, storage_key, text, is_heard: is_heard)
}

// Saves this island with a new landing, as if another tab had restored it.
pub fn replace_unheard(tab: BrowserTab, here: Island) {
  store_save(tab, save_of(here).replace(`{"island"`, `{"landing":7,"island"`), is_heard: false)
}

// Opens the page in a browser that has this island saved.
pub fn visit(here: Island, browser: Str = "ours") -> BrowserTab {
  tab = open_tab("/", browser: browser)
  store_save(tab, save_of(here))
  tab.reload()
  tab
}

pub fn second_tab() -> BrowserTab { open_tab("/", browser: "ours") }

pub fn click_each(tab: BrowserTab, labels: [Str]) {
  for label in labels { tab.click(label) }
}

pub fn leave(tab: BrowserTab) {
  tab.click("How to play")
  tab.click("Leave this island for good")
  tab.click("Leave")
}

pub fn leave_and_settle_again(tab: BrowserTab) {
  leave(tab)
  tab.click("Settle here")
}

pub fn save_a_copy(tab: BrowserTab) -> TestFile {
  click_each(tab, ["How to play", "Save a copy", "Close"])
  tab.downloads().last() else panic("nothing was downloaded")
}

// Chooses a file to restore, on the first screen or in How to play, and answers no question.
pub fn restore(tab: BrowserTab, contents: [u8]) {
  tab.add_file("chosen.json", "application/json", contents)
  tab.type("Restore a copy", "chosen.json")
}

pub fn open_code(tab: BrowserTab, text: Str) {
  tab.click("Barrel")
  tab.type("A friend’s code", text)
  tab.click("Open")
}

pub fn open_list_from(tab: BrowserTab, friend: Island) {
  open_code(tab, code.write_list(samples.list_from(friend)))
}

// Returns the code that the button gives.
pub fn post_and_close(tab: BrowserTab, label: Str) -> Text {
  tab.click(label)
  written = tab.texts(css(".code.written"))[0]
  tab.click("Close")
  written
}

// Returns "" if nothing is being asked.
pub fn question_on(tab: BrowserTab) -> Text { tab.texts(css("dialog.confirm p")).join(" ") }

// Returns the chosen list's forms that are "sent", "ready", "not-ready" or "not-here".
pub fn forms_that_are(tab: BrowserTab, standing: Str) -> List<Text> {
  tab.texts(css(".pinboard .{standing} .form-name"))
}

// Returns how many of its forms there are of each, in that order.
pub fn tally_of(tab: BrowserTab) -> List<Int> {
  ["sent", "ready", "not-ready", "not-here"].map(standing => forms_that_are(tab, standing).size)
}

// Returns what the barrel lists for posting, as "seed 3" or "pollen 1".
pub fn postables_on(tab: BrowserTab) -> List<Text> {
  kinds = tab.texts(css(".outgoing .specimen > button.small"))
  numbers = tab.texts(css(".outgoing .specimen small"))
  List.filled_by(kinds.size, i => "{kinds[i].cut(' ').1 else ""} {numbers[i].words().list()[1]}")
}
