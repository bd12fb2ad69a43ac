import test_tabs { BrowserTab, css, open_tab }
import ./groomer { copied_lines, open_copied_link, rosettes, shown_title }
import ./plain_story { count_linking_words }

with test_tabs

const haunting = "/?story=goose&cuts=1-3-4-7-9-10-12&finished=yes"

fn retitle(tab: BrowserTab, typed: Str) {
  tab.click("Retitle")
  tab.type("New title", typed)
  tab.click("Save")
}

fn reason(tab: BrowserTab) -> Text { tab.texts(css("#title-flaw")).join("") }

fn is_asking(tab: BrowserTab) -> Bool { tab.is_visible("New title") }

fn standing_tufts(tab: BrowserTab) -> List<Int> {
  List.filled_by(20, at => at + 1).filter(number => {
    tab.count(css(".tuft[data-tuft='{number}']:not(.fallen)")) == 1
  })
}

test "the keys alone retitle a tale and change nothing else, and a blank brings her title back" {
  tab = open_tab(haunting)
  (tale, opinion) = (tab.texts(css(".tale")), tab.texts(css(".speech")))
  expect shown_title(tab) == "The First Wife"
  for _ in 0..5 {
    if not tab.is_focused("Retitle") { tab.press("tab") }
  }

  tab.press("enter")
  expect tab.is_focused("New title") and tab.value("New title") == ""
  tab.type("New title", "  Maud   Moves Out ")
  tab.press("enter")
  expect not is_asking(tab) and tab.is_focused("Retitle")
  expect shown_title(tab) == "Maud Moves Out" and copied_lines(tab)[0] == "Maud Moves Out"
  expect tab.address() == "{haunting}&title=Maud+Moves+Out"
  expect tab.texts(css(".tale")) == tale and tab.texts(css(".speech")) == opinion
  tab.reload()
  expect shown_title(tab) == "Maud Moves Out" and rosettes(tab) == []
  retitle(tab, each("", "   "))
  expect shown_title(tab) == "The First Wife" and tab.address() == haunting
  expect copied_lines(tab)[0] == "The First Wife" and tab.stored_keys(:local) == []
}

test "a title is plain text, and a friend gets the same title and tufts" {
  title = each(
    "<b>Brie</b> & Café #1 + 50%?",
    `a=b&title=%41&finished=no '"\ //..`,
    "Гусь 鵝 إوزة 👩\u{200d}🦳",
    "Soñar",
  )

  tab = open_tab(haunting)
  retitle(tab, title)
  expect shown_title(tab) == title and tab.count(css("#tale-title *")) == 0
  expect copied_lines(tab)[0] == title
  friend = open_copied_link(tab)
  expect shown_title(friend) == title and standing_tufts(friend) == [6, 8, 17, 18, 19, 20]
  tab.reload()
  expect shown_title(tab) == title
}

test "a title of 41 characters is refused, and the reader can try again" {
  forty = "The Night That Maud Met the Major's Wife"
  tab = open_tab(haunting)
  retitle(tab, forty)
  address = tab.address()
  expect shown_title(tab) == forty and not is_asking(tab)
  retitle(tab, "{forty}!")
  expect reason(tab) == "That's 41 characters, and a title may have 40."
  expect shown_title(tab) == forty and tab.address() == address
  expect tab.is_focused("New title") and tab.value("New title") == "{forty}!"
  tab.type("New title", "Maud!")
  expect reason(tab) == ""
  tab.press("enter")
  expect shown_title(tab) == "Maud!" and not is_asking(tab)
}

test "a title with a linking word is refused, by a reason that has none" {
  tab = open_tab(haunting)
  links = count_linking_words(tab.texts(css("body"))[0])
  retitle(tab, each("Not So Fast", "Just because!"))
  expect reason(tab) == "Word 2 is kept for the tale's real causes. Try a title without it."
  expect shown_title(tab) == "The First Wife" and tab.address() == haunting
  expect count_linking_words(tab.texts(css("body"))[0]) == links
}

test "Undo's keys don't touch the dog until the field has closed" {
  undo = each("ctrl+z", "meta+z")
  tab = open_tab(haunting)
  tab.click("Retitle")
  tab.type("New title", "Goose")
  tab.press_in(each("New title", "Save"), undo)
  tab.press("escape")
  expect not is_asking(tab) and shown_title(tab) == "The First Wife" and tab.address() == haunting
  tab.press("ctrl+z")
  expect tab.address() == "/?story=goose&cuts=1-3-4-7-9-10"
}

test "canceling keeps the saved title, and forgets what was typed and refused" {
  tab = open_tab("{haunting}&title=Maud")
  retitle(tab, "W".repeat(41))
  if each(true, false) { tab.click("Cancel") } else { tab.press("escape") }
  expect not is_asking(tab) and shown_title(tab) == "Maud" and tab.is_focused("Retitle")
  tab.click("Retitle")
  expect tab.value("New title") == "Maud" and reason(tab) == ""
}

test "retitling a filled order wins nothing, and leaves her answer and the history alone" {
  tab = open_tab("/?story=ferry&order=3&cuts=1-4-5-6-10&finished=yes&goose=1")
  reply = tab.texts(css(".reply"))
  retitle(tab, "Edam and Eve")
  expect tab.texts(css(".reply")) == reply and tab.stored_keys(:local) == []
  tab.press("ctrl+z")
  expect tab.address() == "/?story=ferry&order=3&cuts=1-4-5-6&goose=1"
  expect not tab.is_visible("Retitle")
}

test "invisible characters can't get a linking word into a title, typed or in an address" {
  (typed, spelled) = each(
    (
      "\u{200f}e\u{200f}s\u{200f}u\u{200f}a\u{200f}c\u{200f}e\u{200f}b",
      "%E2%80%8Fe%E2%80%8Fs%E2%80%8Fu%E2%80%8Fa%E2%80%8Fc%E2%80%8Fe%E2%80%8Fb",
    ),
    ("And\u{3164}so\u{3164}she", "And%E3%85%A4so%E3%85%A4she"),
    ("\u{200f}o\u{200f}s", "%E2%80%8Fo%E2%80%8Fs"),
    ("\u{61c}o\u{61c}s", "%D8%9Co%D8%9Cs"),
  )

  tab = open_tab("{haunting}&title={spelled}")
  expect shown_title(tab) == "The First Wife" and tab.address() == haunting
  retitle(tab, "Maud")
  retitle(tab, typed)
  expect reason(tab) == "That has a hidden control character in it. Try typing it afresh."
  expect shown_title(tab) == "Maud" and tab.address() == "{haunting}&title=Maud"
}

test "Hebrew, Arabic, Korean and joined emoji are saved, and a lone mark or filler is blank" {
  title = each("שלום עולם", "حكاية الإوزة", "거위 이야기", "Maud 👩\u{200d}👩\u{200d}👧")
  tab = open_tab(haunting)
  retitle(tab, title)
  tab.reload()
  expect shown_title(tab) == title
  retitle(tab, each("\u{200f}", "\u{3164}"))
  expect shown_title(tab) == "The First Wife" and not is_asking(tab)
}

test "look-alike letters and a blank Braille cell are saved, and a ligature ends a word" {
  tab = open_tab(haunting)
  retitle(tab, "S\u{43e} What")
  expect shown_title(tab) == "S\u{43e} What"
  retitle(tab, "\u{2800}")
  expect tab.address() == "{haunting}&title=%E2%A0%80"
  retitle(tab, "So\u{fb01}a")
  expect reason(tab) == "Word 1 is kept for the tale's real causes. Try a title without it."
}

test "a title with two flaws gets one reason: its length first, and then a hidden character" {
  (typed, expected) = each(
    ("So {"W".repeat(38)}", "That's 41 characters, and a title may have 40."),
    ("\u{200f}{"W".repeat(40)}", "That's 41 characters, and a title may have 40."),
    ("So\u{200f} Long", "That has a hidden control character in it. Try typing it afresh."),
  )

  tab = open_tab(haunting)
  retitle(tab, typed)
  expect reason(tab) == expected
}
