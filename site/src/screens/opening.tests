import random
import test_tabs { BrowserTab, css, open_tab }
import ../rules/code
import ../rules/samples { flame, gannet, kettles_list, new_island, parcel_in, parcel_of }
import ../visits { click_each, open_code, save_text_in, saved_in, second_tab, visit }

with test_tabs

const wrong_length =
  "This code is too short or too long. Check that it’s whole, and open one at a time."

const stray = "The marked character can’t be right. Codes have only letters and digits, and never 0, 1, I, L or O."

fn friends_tab() -> BrowserTab { visit(gannet(), browser: "theirs") }

test "pollen that's posted in one browser has the same genes in another" {
  (ours, theirs) = (visit(new_island()), friends_tab())
  ours.click("Bed 3: Veined Orchid Heart")
  ours.click("Post pollen from No. 3")
  open_code(theirs, ours.texts(css(".code.written"))[0])
  expect theirs.texts(css(".genes dd"))
    == ["Heart", "Orchid", "Veined", "Wheel", "Button", "Fern hides Tendril"]
  expect theirs.texts(css(".postcard .eyebrow")) == ["pollen from Far Kettle Skerry"]
  theirs.click("To the garden")
  theirs.click("Cross bed 1")
  theirs.click("Use pollen from No. 4")
  expect theirs.texts(css(".jars .pinches")) == ["2 pinches"]
}

test "a code gives nothing the second time, however it's spelled, even after a reload" {
  set_time_limit(120s)
  tab = visit(new_island())
  tab.click("Sleep")
  open_code(tab, flame)
  expect tab.is_visible(
    "It carries 8 forms that your herbarium needs: Flame petal, Freckled marking, Peacock marking, Simple crown, Compass crown, Starfish eye, Whiskers eye and Blade leaf."
  )
  tab.click("To the garden")
  tab.click("Sow No. 4")
  tab.click("Sleep")
  tab.reload()
  saved = save_text_in(tab)
  open_code(tab, each(flame, " spem 3925594j3pa9 ", "https://example.com/#SPEM-3925-594J-3PA9"))
  expect tab.texts(css("#refusal"))
    == ["You opened this parcel on day 2, and there’s nothing left in it."]
  expect save_text_in(tab) == saved
}

test "two tabs of one island can't both open a code" {
  (first, second) = (visit(new_island()), second_tab())
  for tab in [first, second] {
    tab.click("Barrel")
    tab.type("A friend’s code", flame)
  }

  for tab in [first, second] { tab.click("Open") }
  expect second.has_text(css("#refusal"), "nothing left in it")
  second.click("Garden")
  expect second.texts(css(".seeds h2 small")) == ["1 seed"]
}

test "a mistyped character is marked, and the code opens once it's mended" {
  tab = friends_tab()
  open_code(tab, "spem3925594k3pa9")
  expect tab.texts(css(".proofread")) == ["SPEM-3925-594K-3PA9"]
    and tab.texts(css(".proofread mark")) == ["K"]
  open_code(tab, "SPEM-3925-5é4J-3PA9")
  expect tab.texts(css(".proofread mark")) == ["é"]
  open_code(tab, "SPEM-3925-594J-3PA")
  expect tab.texts(css("#refusal")) == [wrong_length]
  open_code(tab, "")
  expect tab.texts(css("#refusal")) == ["Type or paste a code first."]
  expect tab.is_visible("Nothing in the log.")
  open_code(tab, flame)
  expect tab.texts(css(".postcard h3")) == ["Freckled Coral Flame"]
    and tab.value("A friend’s code") == ""
}

test "part of a code opens nothing, and nor do two codes or links that are pasted together" {
  set_time_limit(120s)
  tab = visit(new_island())
  saved = save_text_in(tab)
  tab.click("Barrel")
  for text in [
    "SPEM-3925-594J",
    "SPEM-3925-594J-3PA9 S7G7-72K2-244J-3XQZ",
    "https://example.org/#SPEM-3925-594J-3PA9\nhttps://example.org/#S7G7-72K2-244J-3XQZ",
  ] {
    paste_and_open(tab, text)
    expect tab.texts(css("#refusal")) == [wrong_length]
  }

  expect save_text_in(tab) == saved
}

test "a code opens after a mail program has touched it, and only once" {
  set_time_limit(120s)
  tab = visit(new_island())
  open_code(
    tab,
    each(
      "SPEM–3925–594J–3PA9",
      "SPEM\u{a0}3925\u{a0}594J\u{a0}3PA9",
      "SPEM-3925-594J-3PA9.",
      "Https://example.org/#SPEM-3925-594J-3PA9.",
      " HTTPS://example.org/#SPEM—3925‑594J‐3PA9. ",
    ),
  )
  expect tab.texts(css(".postcard h3")) == ["Freckled Coral Flame"]
  tab.click("Close")
  open_code(tab, flame)
  expect tab.has_text(css("#refusal"), "You opened this parcel on day 1")
}

test "so does a link that's followed" {
  tab = visit(new_island())
  tab.visit("/#SPEM%E2%80%933925%E2%80%93594J%E2%80%933PA9.")
  tab.click("Open")
  expect tab.texts(css(".postcard h3")) == ["Freckled Coral Flame"]
}

test "so does a link that's copied from the address, unless an escape is broken" {
  set_time_limit(120s)
  tab = visit(new_island())
  open_code(tab, "https://example.org/#SPEM%E2%80%933925%E2%80%93594J%E2%80%933PA9")
  expect tab.texts(css(".postcard h3")) == ["Freckled Coral Flame"] and saved_in(tab).tin == [3]
  tab.click("Close")
  open_code(tab, "https://example.org/#SPEM%203925%20594J%203PA9")
  expect tab.has_text(css("#refusal"), "You opened this parcel on day 1")
  for text in ["https://example.org/#SPEM%E2%803925-594J-3PA9", "SPEM%203925%20594J%203PA9"] {
    open_code(tab, text)
    expect tab.has_text(css("#refusal"), "The marked character can’t be right.")
  }
}

test "two links are refused though the second has no https, and then each code opens" {
  set_time_limit(120s)
  tab = visit(new_island())
  for text in [
    "https://example.org/#SKG7-72K4-2DHM-X2MX example.org/#SHE7-7274-2EHM-XJWC",
    "https://example.org/#SPG7-7273-2322-2EK8 #SPP7-7273-2422-2NG7",
  ] {
    open_code(tab, text)
    expect tab.texts(css("#refusal")) == [wrong_length] and saved_in(tab).tin.is_empty()
  }

  for written in [
    "SKG7-72K4-2DHM-X2MX", "SHE7-7274-2EHM-XJWC", "SPG7-7273-2322-2EK8", "SPP7-7273-2422-2NG7",
  ] {
    open_code(tab, written)
    tab.click("Close")
  }

  expect saved_in(tab).tin == [3, 4, 5, 6]
}

test "each kind of text that opens nothing has its own sentence" {
  set_time_limit(120s)
  tab = visit(new_island())
  for (text, sentence, marked) in [
    ("example.org/#SPEM-3925-594J-3PA9", stray, "L"),
    ("https://example.org/", stray, ":"),
    ("https://example.org/#", "Type or paste a code first.", ""),
    ("SPEM-3925-594K-4PA9", "More than one character is wrong. Check the whole code.", ""),
    ("2PEM-3925-594J-3XJH", "This code holds nothing that grows in these waters.", ""),
    ("https://example.org/#SPG7-7273-2322-2EK8#SPP7-7273-2422-2NG7", wrong_length, ""),
  ] {
    tab.click("Barrel")
    paste_and_open(tab, text)
    expect tab.texts(css("#refusal p"))[0] == sentence
    expect tab.texts(css(".proofread mark")).join("") == marked
    expect tab.attribute("A friend’s code", "aria-invalid") == "true"
  }

  expect saved_in(tab) == new_island()
}

test "following a link with two codes marks the # between them" {
  tab = visit(new_island())
  tab.visit("/#SPG7-7273-2322-2EK8#SPP7-7273-2422-2NG7")
  tab.click("Open")
  expect tab.texts(css("#refusal p")) == [stray, "SPG7-7273-2322-2EK8-#SPP-7727-3242-22NG-7"]
  expect tab.texts(css(".proofread mark")) == ["#"] and saved_in(tab) == new_island()
}

test "if several links are waiting, the first screen goes by the last, and then none opens" {
  tab = open_tab("/#https://example.org/#{flame}#{kettles_list}")
  expect tab.has_text(css(".alert"), "A friend has sent you a want list.")
  click_each(tab, ["Settle here", "Open"])
  expect tab.texts(css("#refusal")) == [wrong_length]
}

const harmless = ["-", "%2d", "%20", "%09", "%C2%A0", "%E2%80%93", "%e2%80%94"]
const harmful = ["%", "%2", "%zz", "%E2%80", "%2520", "%23", "+", "%C3%A9"]

fn draw_fragment(edit dice: random.Rng) -> Text {
  var fragment = ""
  for byte in flame.bytes {
    fragment += match dice.below(24) {
      0 => "{Char(byte)}{harmful[dice.below(harmful.size)]}"
      1..=4 => "{Char(byte)}{harmless[dice.below(harmless.size)]}"
      5..=8 => "%{byte.hex(2)}"
      else => "{Char(byte)}"
    }
  }

  fragment + ["", ".", "%2E", ".%20", "%E2%80%83"][dice.below(5)]
}

test "any link is answered the same whether it's followed or pasted" {
  set_time_limit(120s)
  var here = new_island(), dice = random.new(1), answers = Set<List<Text>>()
  _ = here.open(parcel_in(flame))
  tab = visit(here)
  for _ in 0..30 {
    fragment = draw_fragment(edit dice)
    tab.visit("/#{fragment}")
    tab.click("Open")
    followed = tab.texts(css("#refusal p, .proofread mark"))
    paste_and_open(tab, "https://example.org/#{fragment}")
    expect tab.texts(css("#refusal p, .proofread mark")) == followed
    answers.add(followed)
  }

  expect answers.size > 3
    and answers.has(["You opened this parcel on day 1, and there’s nothing left in it."])
}

fn paste_and_open(tab: BrowserTab, text: Str) {
  tab.type("A friend’s code", "")
  tab.paste("A friend’s code", text)
  tab.click("Open")
}

test "however two links begin and are joined, neither opens" {
  set_time_limit(120s)
  tab = visit(new_island())
  tab.click("Barrel")
  starts = ["https://example.org/", "HTTP://example.org/?to=https://a.b", "www.example.org", ""]
  for first in starts {
    for second in starts {
      for joint in [" ", "", ", and "] {
        paste_and_open(tab, "{first}#{flame}{joint}{second}#S7G7-72K2-244J-3XQZ")
        expect tab.texts(css("#refusal")) == [wrong_length]
      }
    }
  }

  expect saved_in(tab) == new_island()
}

test "a touched code that's also wrong opens nothing, and the right character is marked" {
  set_time_limit(120s)
  tab = visit(new_island())
  for (typed, shown, marked) in [
    ("SPEM–3925–594K–3PA9", "SPEM-3925-594K-3PA9", "K"),
    ("SPEM–3925–594J–3PA8.", "SPEM-3925-594J-3PA8", "8"),
    ("SPÉM–3925–594J–3PA9", "SPÉM-3925-594J-3PA9", "É"),
    ("SPEM–3925−594J–3PA9", "SPEM-3925-−594-J3PA-9", "−"),
    ("SPEM-39.25-594J-3PA9", "SPEM-39.2-5594-J3PA-9", "."),
    ("https://example.org/#SPEM-3925-594J-3PA9..", "SPEM-3925-594J-3PA9-.", "."),
  ] {
    open_code(tab, typed)
    expect tab.texts(css(".proofread")) == [shown] and tab.texts(css(".proofread mark")) == [marked]
  }

  open_code(tab, "SPEM-3925-594J-3PA.")
  expect tab.texts(css("#refusal")) == [wrong_length]
  expect tab.is_visible("Nothing in the log.")
}

test "a letter that codes never use isn't taken for the one that it looks like" {
  set_time_limit(120s)
  tab = friends_tab()
  saved = save_text_in(tab)

  // This is the third code in rules/sent_codes.tests. The last stand-in for its Q is Cyrillic.
  for wrong in ["0", "1", "I", "L", "O", "Ԛ"] {
    open_code(tab, "S48C-GM34-8X4B-{wrong}M2X")
    expect tab.texts(css(".proofread mark")) == [wrong]
  }

  expect save_text_in(tab) == saved
  open_code(tab, "S48C-GM34-8X4B-QM2X")
  expect tab.texts(css(".postcard .eyebrow")) == ["seed from Far Turtle Light"]
}

test "a link waits for a new player to settle, and isn't followed again" {
  tab = open_tab("/#{flame}")
  expect tab.has_text(css(".alert"), "A friend has sent you a parcel.")
  tab.click("Settle here")
  tab.click("Open")
  expect tab.texts(css(".postcard h3")) == ["Freckled Coral Flame"]
  tab.reload()
  expect tab.texts(css(".seeds h2 small")) == ["1 seed"]
}

test "a link's parcel is still waiting if the page is reloaded before the player settles" {
  tab = open_tab("/#{flame}")
  tab.reload()
  expect tab.is_visible(
    "A friend has sent you a parcel. Settle an island, and it’ll be waiting in your barrel."
  )
}

test "a link's code waits through anything, until it's opened or typed over" {
  set_time_limit(120s)
  tab = open_tab("/#{flame}")
  for label in ["Sail on", "Settle here", "Sleep", "Jetty", "How to play"] {
    tab.click(label)
    tab.reload()
  }

  tab.click("Barrel")
  expect tab.value("A friend’s code") == flame
  match each("opened", "opened before", "typed over") {
    "opened" => tab.click("Open")
    "opened before" => {
      tab.click("Open")
      tab.visit("/#{flame}")
      tab.click("Open")
    }
    else => tab.type("A friend’s code", "S")
  }

  tab.reload()
  tab.click("Barrel")
  expect tab.value("A friend’s code") == ""
}

test "a link's code can be mended a key at a time" {
  tab = friends_tab()
  tab.visit("/#SPEM-3925-594J-3P")
  tab.press_in("A friend’s code", "end")
  for key in ["a", "9", "enter"] { tab.press(key) }
  expect tab.texts(css(".postcard h3")) == ["Freckled Coral Flame"]
}

test "following a link keeps the rest of the page's address" {
  tab = open_tab("/?from=mail#{flame}")
  tab.click("Settle here")
  tab.click("Open")
  expect tab.address().starts_with("/?from=mail") and not tab.address().contains("SPEM")
}

test "a code that names an island twice has the right stamp for each stop" {
  tab = visit(new_island())
  open_code(tab, code.write(parcel_of(:seed, "55 44 22 22 00 22", [0, 29790, 0])))
  expect tab.texts(css(".postcard .stamp .middle")) == ["Gannet", "Mermaid", "Gannet"]
}
