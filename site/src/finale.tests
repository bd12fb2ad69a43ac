import test_tabs { css, open_tab, role }
import ./groomer { clip, copied_lines, marked, standing }
import ./plain_story { count_linking_words }

with test_tabs

test "the owner is shown only a tale of eight tufts or fewer" {
  tab = open_tab("/")
  expect tab.is_disabled("Lose 12 more to finish")
  clip(tab, [1, 4, 6, 7, 9, 11, 13, 15, 19])
  expect tab.is_disabled("Lose 1 more to finish")
  clip(tab, [17])
  tab.click("Show the owner")
  expect tab.is_focused(role(:heading, "The Pargeter Job"))
}

test "the finished tale comes with an opinion and a name for the cut" {
  tab = open_tab("/")
  clip(tab, [1, 4, 6, 7, 9, 11, 13, 15, 16, 19])
  tab.click("Show the owner")
  expect tab.texts(css(".tale")) == [
    "I owed the butcher forty pounds, and he had begun to mention it in church. "
      + "So I ran short of money, and looked up the price of a goose like the Major's. "
      + "So naturally I went over the Major's wall at midnight with a stocking on my head. "
      + "So I put the goose under my coat and tried to look stout. "
      + "So of course I hid the goose in my bath and dyed her brown. "
      + "And so the Gazette ran THIEF STRIKES AT MAJOR'S, with quite a flattering sketch. "
      + "So I'm up before the magistrate on Saturday, and the dog is my character witness.",
  ]
  expect tab.has_text(css(".speech"), "Apparently I'm a thief.")
    and tab.is_visible("It was a theft")
  expect tab.is_visible("The Footstool") and tab.has_text(css(".tray"), "He looks upholstered.")
}

test "a finished dog can't be clipped until it's back on the worksheet" {
  tab = open_tab("/")
  clip(tab, [1, 3, 4, 7, 8])
  tab.click("Show the owner")
  clip(tab, [6])
  expect tab.is_visible("Local Conditions") and marked(tab) == []
  tab.click("Keep clipping")
  clip(tab, [6])
  expect tab.is_visible("Not a word is left. You could undo, or show her.")
  tab.click("Show the owner")
  expect tab.is_visible("A Minute's Silence") and tab.is_visible("The Boiled Chicken")
}

test "undoing from the finish goes back to the worksheet" {
  tab = open_tab("/")
  clip(tab, [1, 3, 4, 6])
  tab.click("Show the owner")
  tab.press("ctrl+z")
  expect tab.is_visible("Sounds like a courtship") and tab.count(css(".finale")) == 0
}

test "the copied tale has a link that shows a friend the same dog, but wins her nothing" {
  tab = open_tab("/")
  clip(tab, [1])
  tab.click("Miss Adeyemi")
  clip(tab, [2, 4, 6, 10])
  tab.click("Show the owner")
  tab.click("Copy tale and link")
  expect tab.is_visible("Copied, with a link to this very dog.")
  [title, tale, opinion, link] =
    (tab.copied() else "").split_text("\n\n").list() else panic("it has four parts")
  expect title == "On the Motion of Vegetables" and tab.texts(css(".tale")) == [tale]
  expect opinion.starts_with("Miss Adeyemi: “It was science!")
  expect link.starts_with("http") and link.ends_with("/?story=marrow&cuts=2-4-6-10&finished=yes")

  expect tab.address() == "/?story=marrow&cuts=2-4-6-10&finished=yes&goose=1"

  friend = open_tab("/?{link.cut('?').1 else ""}", browser: "friend")
  expect friend.texts(css(".tale")) == [tale] and friend.count(css(".shelf .won")) == 0
}

test "a copy leaves no gap for a tale with no words, and Keep clipping hands on the focus" {
  tab = open_tab("/?story=goose&cuts=1-3-4-7-8")
  clip(tab, [6])
  tab.click("Show the owner")
  [title, "", opinion, "", link] = copied_lines(tab) else panic("it has three parts")
  expect title == "A Minute's Silence"
  expect opinion.starts_with("Mrs. Pargeter: “Apparently I had nothing to say.")
  expect link.ends_with("/?story=goose&cuts=1-3-4-7-8-6&finished=yes")
  tab.press_in("Keep clipping", "enter")
  expect tab.is_focused("Show the owner")
}

test "a link can't finish a tale that's still long" {
  tab = open_tab("/?story=goose&cuts=1-nonsense-99&finished=yes")
  expect tab.is_visible("Sounds like a theft") and standing(tab).size == 18
}

test "Stet's notice that a rosette wasn't saved says neither because nor so" {
  tab = open_tab("/?story=goose&cuts=2-3-4-6")
  tab.set_storage_full(true)
  tab.click("Show the owner")
  expect tab.has_text(css("body"), "couldn't be saved")
  expect count_linking_words(tab.texts(css("body"))[0])
    == count_linking_words(tab.texts(css(".tale"))[0])
}

test "README.md's example works as it's shown" {
  tab = open_tab("/?story=goose")
  expect standing(tab).size == 20 and tab.is_visible("Sounds like a rescue")
  clip(tab, [2, 3, 4, 6])
  expect standing(tab).size == 7
  tab.click("Show the owner")
  expect tab.is_visible("Major and Mrs.") and tab.is_visible("The Archipelago")
  expect tab.has_text(css(".speech"), "I seem to be in love with the Major.")
  expect tab.has_text(css(".shelf .won"), "a courtship")
}
