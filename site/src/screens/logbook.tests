import test_tabs { BrowserTab, css, open_tab }
import ../rules/backup
import ../rules/island { Island }
import ../rules/parcel
import ../rules/samples { flame, gannet, new_island, parcel_in, parcel_of, wild_3 }
import ../visits {
  click_each, forms_that_are, open_code, open_list_from, post_and_close, postables_on, question_on,
  replace_unheard, restore, save_a_copy, save_of, second_tab, store_save, tally_of, visit,
}

with test_tabs

const pollen_1 = "P2G7-7272-224J-38XU"
const wild_1 = "S2G7-7272-224J-3B2X"
const forwarded = "SPEM-3925-254J-3F5H"

fn at_the_barrel(here: Island) -> BrowserTab {
  tab = visit(here)
  tab.click("Barrel")
  tab
}

fn second_tab_at_the_barrel() -> BrowserTab {
  tab = second_tab()
  tab.click("Barrel")
  tab
}

// Pollen 1 and wild 3 have been posted, and the Flame has been opened.
fn with_three_rows() -> Island {
  var here = new_island()
  _ = (here.post_pollen(0), here.post_seed(2), here.open(parcel_in(flame)))
  here
}

fn with_seeds_opened(count: Int) -> Island {
  var here = new_island()
  for n in 0..count {
    _ = here.open(parcel_of(:seed, "{n % 6}5 {n / 6 % 6}5 22 22 00 22", [n, 1, 2, 3, 4, 5]))
  }

  here
}

fn codes_in(tab: BrowserTab) -> List<Text> { tab.texts(css(".logbook .code")) }

fn column_of(tab: BrowserTab, number: Int) -> List<Text> {
  tab.texts(css(".logbook td:nth-child({number})"))
}

fn passport_4(tab: BrowserTab) -> List<Text> {
  tab.click(css(`.outgoing [aria-label="Passport No. 4"]`))
  shown = tab.texts(css("dialog"))
  tab.click("Close")
  shown
}

test "the log lists what has come and gone, with the latest first" {
  tab = visit(gannet())
  open_code(tab, flame)
  tab.click("Close")
  tab.click("Sleep")
  tab.click("Post seed No. 4")
  tab.click("Post it anyway")
  written = tab.texts(css(".code.written"))[0]
  tab.click("Close")
  expect tab.texts(css(".logbook td")) == [
    "Freckled Coral Flame", "Posted seed", "Little Gannet Isle", written, "2", "Remove",
    "Freckled Coral Flame", "Opened seed", "Far Kettle Skerry", flame, "1", "Remove",
  ]
}

test "a posted seed's code can be copied from the log, with only a keyboard" {
  var here = new_island()
  _ = here.post_seed(2)
  tab = visit(here)
  tab.click("Barrel")
  tab.focus(css(".logbook .thumbnail"))
  tab.press("tab")
  tab.press("enter")
  expect tab.copied() == tab.texts(css(".logbook .code"))[0]
}

test "every kind of row in the log copies its own code" {
  set_time_limit(120s)
  var here = new_island()
  for kind in parcel.Kind.all { _ = here.open(parcel_of(kind, "55 44 22 22 00 22", [0, 1])) }
  _ = here.post_seed(0)
  _ = here.open(here.post_pollen(1) else panic("it's in flower"))
  tab = visit(here)
  tab.click("Barrel")
  codes = tab.texts(css(".logbook .code"))
  expect codes.size == 5
  tab.focus(css(".logbook tbody tr:first-child .thumbnail"))
  for written in codes {
    for key in ["tab", "enter", "tab", "tab"] { tab.press(key) }
    expect tab.copied() == written
  }
}

test "rows go at once, and stay gone after a reload, in another tab and in a copy" {
  set_time_limit(120s)
  (tab, other) = (at_the_barrel(with_three_rows()), second_tab_at_the_barrel())
  passport = passport_4(tab)
  for label in ["Remove posted pollen {pollen_1}", "Remove opened seed {flame}"] {
    tab.click(label)
    expect tab.count(css("dialog")) == 0
  }

  expect codes_in(tab) == [wild_3] and codes_in(other) == [wild_3]
  expect postables_on(tab).has("seed 4") and passport_4(tab) == passport
  tab.reload()
  tab.click("Barrel")
  expect codes_in(tab) == [wild_3]

  phone = open_tab("/", browser: "phone")
  restore(phone, save_a_copy(tab).body)
  open_code(phone, flame)
  expect codes_in(phone) == [wild_3]
  expect phone.texts(css("#refusal"))
    == ["You opened this parcel on day 1, and there’s nothing left in it."]
}

test "a seed that was posted from the tin goes only after a yes, and its code still opens" {
  set_time_limit(120s)
  tab = visit(new_island())
  open_code(tab, flame)
  click_each(tab, ["Close", "Post seed No. 4", "Post it anyway", "Close"])
  tab.click("Remove posted seed {forwarded}")
  expect question_on(tab).contains(forwarded)
  tab.click("Cancel")
  expect codes_in(tab) == [flame, forwarded]
  tab.click("Remove posted seed {forwarded}")
  tab.click(css("dialog button", text: "Remove"))
  expect codes_in(tab) == [flame]
  tab.click("Garden")
  expect tab.texts(css(".seeds h2 small")) == ["0 seeds"]

  friend = visit(gannet(), browser: "theirs")
  open_code(friend, forwarded)
  expect friend.texts(css(".postcard h3")) == ["Freckled Coral Flame"]
  friend.click("To the garden")
  expect friend.texts(css(".seeds h2 small")) == ["1 seed"]
}

test "posting again brings a removed row back, with its code and today's day" {
  set_time_limit(120s)
  tab = at_the_barrel(new_island())
  for label in ["Post pollen from No. 1", "Post seed No. 3"] { _ = post_and_close(tab, label) }
  click_each(tab, ["Remove posted pollen {pollen_1}", "Sleep", "Sleep"])
  for label in ["Post pollen from No. 1", "Post seed No. 3"] { _ = post_and_close(tab, label) }
  expect codes_in(tab) == [pollen_1, wild_3] and column_of(tab, 5) == ["3", "1"]
}

test "when its last page empties, the log shows the one before, in the same order" {
  set_time_limit(120s)
  tab = visit(with_seeds_opened(26))
  tab.click("Chart")
  chart = tab.texts(css("main"))
  click_each(tab, ["Barrel", "Flower", "Next page"])
  tab.resize(390, 800)
  last = column_of(tab, 1)
  expect last.size == 1 and not tab.overflows_horizontally(css("html"))
  tab.click(css(".logbook .remove"))
  flowers = column_of(tab, 1)
  expect flowers.size == 25 and flowers + last == (flowers + last).sorted()
  button = css(".logbook tr:last-child .remove")
  expect tab.is_focused(button) and tab.bounding_box(button).height >= 44.0
  expect not tab.overflows_horizontally(css("html"))
  expect not tab.overflows_horizontally(css(".logbook :has(> table)"))

  // It doesn't go back to the second page once there is one again.
  _ = post_and_close(tab, "Post pollen from No. 1")
  expect column_of(tab, 1) == (flowers + ["Veined Orchid Round"]).sorted()[..25]
  tab.click("Garden")
  expect tab.texts(css(".seeds h2 small")) == ["26 seeds"]
  tab.click("Chart")
  expect tab.texts(css("main")) == chart
}

// An older page wrote this, for the island that `with_three_rows` makes.
const copy_with_three_rows: Str = embed "../older_copy.json"

test "a copy from before rows could be removed has them all, and a keyboard removes each" {
  set_time_limit(120s)
  tab = open_tab("/")
  restore(tab, copy_with_three_rows)
  tab.click("Barrel")
  expect codes_in(tab) == [flame, wild_3, pollen_1]

  // The focus goes to the next row's button, but a key that's held doesn't press that too.
  tab.focus("Remove posted seed {wild_3}")
  tab.key_down("enter")
  tab.key_repeat("enter")
  tab.key_up("enter")
  expect codes_in(tab) == [flame, pollen_1] and tab.is_focused("Remove posted pollen {pollen_1}")
  for key in ["space", "enter"] { tab.press(key) }
  expect tab.is_visible("Nothing in the log.") and tab.is_focused(css(".logbook"))
}

test "a removed row's forms are no longer marked sent, and the log says so first" {
  set_time_limit(120s)
  tab = visit(new_island())
  open_list_from(tab, gannet())
  expect not tab.is_visible(marks_warning)
  for label in ["Post seed No. 3", "Post seed No. 1"] { _ = post_and_close(tab, label) }
  expect tally_of(tab) == [7, 1, 0, 19] and tab.is_visible(marks_warning)
  tab.click("Remove posted seed {wild_3}")
  expect forms_that_are(tab, "ready") == ["Heart petal", "Coral color", "Tendril leaf"]
  expect tab.texts(css(".sent .code")) == List.filled_by(5, _ => "{wild_1}")
}

test "a question stays while another tab pushes its row onto the next page" {
  set_time_limit(120s)
  var here = with_seeds_opened(24)
  _ = here.post_seed(3)
  (tab, other) = (at_the_barrel(here), second_tab_at_the_barrel())
  tab.click(css(".logbook tr:last-child .remove"))
  _ = post_and_close(other, "Post pollen from No. 1")
  tab.click(css("dialog button", text: "Remove"))
  expect codes_in(tab).size == 25 and column_of(tab, 2)[23..] == ["Opened seed", "Posted pollen"]
}

test "a row isn't removed from an island that has replaced the one on the screen" {
  tab = at_the_barrel(with_three_rows())
  replace_unheard(tab, with_three_rows())
  tab.click("Remove opened seed {flame}")
  expect codes_in(tab) == [flame, wild_3, pollen_1]
}

test "the buttons are in sight on a phone, whichever way it's held" {
  set_time_limit(120s)
  var here = new_island()
  longest = [1, 2, 3, 4, 5, 16 * 961 + 30 * 31 + 19]  // It ends at Crooked Mermaid Landing.
  _ = here.open(parcel_of(:pollen, "33 55 33 22 00 22", longest))
  tab = at_the_barrel(here)
  for (width, height) in [(320, 568), (390, 800), (740, 360), (800, 390), (932, 430)] {
    tab.resize(width, height)
    expect not tab.overflows_horizontally(css("html"))
    button = tab.bounding_box(css(".logbook .remove"))
    expect button.x + button.width <= F64(width)
    expect not tab.overflows_horizontally(css(".logbook :has(> table)"))
  }
}

fn with_four_rows() -> Island {
  var here = with_three_rows()
  _ = here.post_seed(3)
  here
}

test "clearing the log says what will go, and waits for a yes" {
  set_time_limit(120s)
  tab = at_the_barrel(with_four_rows())
  tab.press_in("Clear the log", "enter")
  expect question_on(tab)
    == "4 rows will go, including 1 seed posted from your tin. Such a seed exists only as its code, so send that first."
  tab.click("Cancel")
  expect codes_in(tab) == [flame, forwarded, wild_3, pollen_1] and tab.is_focused("Clear the log")
  click_each(tab, ["Clear the log", "Clear"])
  expect tab.is_visible("Nothing in the log.") and not tab.is_visible("Clear the log")
  expect tab.is_focused(css(".logbook"))
}

test "clearing takes the rows on every page, and warns of the marks that go with them" {
  set_time_limit(120s)
  tab = visit(with_seeds_opened(26))
  open_list_from(tab, gannet())
  _ = post_and_close(tab, "Post seed No. 3")
  tab.click("Clear the log")
  expect question_on(tab)
    == "27 rows will go, and none is a seed posted from your tin. {marks_warning}"
  expect tally_of(tab)[0] == 6
  tab.click("Clear")
  expect tab.is_visible("Nothing in the log.") and tally_of(tab)[0] == 0
}

test "a row that another tab adds while it asks stays, heard of or not" {
  set_time_limit(120s)
  tab = at_the_barrel(with_four_rows())
  tab.click("Clear the log")
  if each("heard", "unheard") == "heard" {
    _ = post_and_close(second_tab_at_the_barrel(), "Post seed No. 1")
  } else {
    var later = with_four_rows()
    _ = later.post_seed(0)
    store_save(tab, save_of(later), is_heard: false)
  }

  tab.click("Clear")
  expect codes_in(tab) == [wild_1]
}

test "so does one that it removes and posts again, on the same day" {
  set_time_limit(120s)
  (tab, other) = (at_the_barrel(with_four_rows()), second_tab_at_the_barrel())
  tab.click("Clear the log")
  other.click("Remove posted pollen {pollen_1}")
  _ = post_and_close(other, "Post pollen from No. 1")
  tab.click("Clear")
  expect codes_in(tab) == [pollen_1]
}

test "a yes removes nothing from a copy that another tab has restored meanwhile" {
  set_time_limit(120s)
  (tab, other) = (at_the_barrel(with_four_rows()), second_tab_at_the_barrel())
  tab.click(each("Clear the log", "Remove posted seed {forwarded}"))
  other.click("How to play")
  restore(other, backup.write(with_four_rows()))
  other.click("Restore")
  tab.click(css("dialog .danger"))
  expect codes_in(tab) == [flame, forwarded, wild_3, pollen_1]
}

test "How to play mentions tidying" {
  tab = visit(new_island())
  tab.click("How to play")
  expect tab.has_text(css(".almanac"), "“Remove” takes a row out of the barrel’s log")
}
