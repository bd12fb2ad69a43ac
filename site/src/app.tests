import test_tabs { css, open_tab, wait }
import ./groomer { clip, effects, glance, line, marked, numbers_in, standing, taken_order, tuft }

with test_tabs

test "every incident is a tuft and a sentence" {
  tab = open_tab("/")
  expect tab.count(css(".tuft")) == 20 and tab.count(css(".ramble .words")) == 20
  expect tab.texts(css(".ramble .words"))[..2] == [
    "It was the winter of the big frost, when the milk came in slices.",
    "So the Major's prize goose froze to his pond by both feet.",
  ]
}

test "pointing at a tuft previews its cut, and moving off takes the preview away" {
  tab = open_tab("/")
  tab.hover(tuft(1))
  expect marked(tab) == [1, 2] and numbers_in(tab, ".line-of-story.doomed .puff") == [1, 2]
  expect effects(tab) == ["Takes 2 with it", "10 will lean on 5", "Turns it into a theft"]
  tab.hover(css("h1"))
  expect marked(tab) == [] and standing(tab).size == 20
}

test "a cut turns the rescue into a theft, in the words, the dyes and the owner's face" {
  tab = open_tab("/")
  expect tab.is_visible("Sounds like a rescue")
  expect numbers_in(tab, ".dye-blue .tuft-number") == [2, 10, 12, 14, 18, 20]
  clip(tab, [1])
  expect tab.is_visible("Sounds like a theft") and tab.is_visible("Snip! Down went 1 and 2.")
  expect effects(tab) == ["10 now leans on 5", "It has turned into a theft"]
  expect numbers_in(tab, ".dye-gold .tuft-number") == [5, 10, 12, 13, 14, 18, 20]
  expect tab.texts(css(".shifted .words")) == [
    "Well, because I knew what that goose would fetch, I went over the Major's wall at midnight with a stocking on my head.",
  ]
  expect tab.is_visible("Now you're making it sound as if I stole something.")
}

test "the preview warns when the punchline would go" {
  tab = open_tab("/")
  clip(tab, [18, 17])
  tab.hover(tuft(16))
  expect marked(tab) == [16, 20]
  expect effects(tab) == ["Takes 20 with it", "Loses the punchline", "Turns it into a rescue"]
}

test "a finger previews with one tap, and cuts with another" {
  target = each(tuft(1), line(1))
  tab = open_tab("/")
  tab.tap(tuft(4))
  tab.tap(target)
  expect marked(tab) == [1, 2] and standing(tab).size == 20
  glance()
  tab.tap(target)
  expect standing(tab).size == 18
}

test "the keyboard previews, clips, goes on to the next line and undoes" {
  tab = open_tab("/")
  tab.focus(line(1))
  expect marked(tab) == [1, 2]
  glance()
  tab.press("enter")
  expect tab.is_focused(line(3)) and marked(tab) == [3] and standing(tab).size == 18
  tab.press("escape")
  expect marked(tab) == []
  tab.press("ctrl+z")
  expect standing(tab).size == 20
}

test "a second click that comes at once cuts nothing more" {
  tab = open_tab("/")
  tab.hover(line(11))
  glance()
  tab.click(line(11))
  tab.hover(line(12))
  glance()
  tab.click(line(12))
  expect standing(tab).size == 19
  wait(1s)
  tab.click(line(12))
  expect standing(tab).size == 18
}

test "Undo takes back one cut, and Start over takes back all" {
  tab = open_tab("/")
  expect tab.is_disabled("Undo") and tab.is_disabled("Start over")
  clip(tab, [1, 5, 7])
  tab.click("Undo")
  expect tab.is_visible("Sounds like a courtship") and standing(tab).size == 17
  expect effects(tab) == []
  tab.click("Start over")
  expect tab.is_visible("Sounds like a rescue") and standing(tab).size == 20
}

test "each dog keeps its own haircut while another is on the table" {
  tab = open_tab("/")
  clip(tab, [1])
  tab.click("Miss Adeyemi")
  expect tab.is_visible("Sounds like an accident") and standing(tab).size == 20
  expect tab.is_disabled("Undo") and effects(tab) == []
  clip(tab, [19])
  tab.click("Mrs. Pargeter")
  expect tab.is_visible("Sounds like a theft") and standing(tab).size == 18
}

test "a haircut outlasts a reload, and can still be undone" {
  tab = open_tab("/")
  tab.click("Mrs. Kowalski")
  clip(tab, [2, 5])
  tab.reload()
  expect tab.is_visible("Sounds like a racket")
  tab.click("Undo")
  expect tab.is_visible("Sounds like an escape")
}

test "the haircut of a dog that's waiting outlasts a reload too" {
  tab = open_tab("/")
  clip(tab, [1])
  tab.click("Miss Adeyemi")
  tab.reload()
  tab.click("Mrs. Pargeter")
  expect tab.is_visible("Sounds like a theft") and standing(tab).size == 18
}

test "an address that names no story opens the first, uncut" {
  tab = open_tab("/?story=cat&cuts=1")
  expect tab.is_visible("The Business with the Goose") and standing(tab).size == 20
}

test "an address that names no story has every dog waiting, and no cuts or order for the table" {
  tab = open_tab("/?cuts=4&order=2&goose=1&goose-order=3&marrow=2-4")
  expect tab.is_visible("The Business with the Goose") and standing(tab).size == 18
  expect taken_order(tab) == 3 and tab.address() == "/?story=goose&order=3&cuts=1&marrow=2-4"
}

test "the dog on the table isn't also read as one that's waiting" {
  tab = open_tab("/?story=ferry&cuts=4&ferry=1&ferry-order=2")
  expect tab.texts(css("[role=tab][aria-selected=true]")) == ["Mrs. Kowalski"]
  expect standing(tab).size == 19 and taken_order(tab) is none
  expect tab.address() == "/?story=ferry&cuts=4"
}

test "she loses her thread with the last tufts, and a screen reader is told how many are left" {
  tab = open_tab("/?story=goose&cuts=1-3-4-7-8")
  expect tab.is_visible("Now, where was I? I'm sure this was leading up to something.")
  expect tab.attribute(css(".scene > svg"), "aria-label") == "Bishop, a poodle with 1 tuft"
  clip(tab, [6])
  expect tab.is_visible("I was going to say something.")
  expect tab.attribute(css(".scene > svg"), "aria-label") == "Bishop, a poodle with 0 tufts"
}

test "a tuft and its line share a dye, and a clipping keeps its own" {
  tab = open_tab("/")
  clip(tab, [10])
  expect numbers_in(tab, ".line-of-story.dye-violet .puff") == [8, 12, 14, 17, 18, 20]
  expect tab.count(css(".tuft.dye-violet")) == 6
  for number in [8, 12, 14, 17, 18, 20] {
    expect tab.count(css(".tuft.dye-violet[data-tuft='{number}']")) == 1
  }

  expect tab.count(css(".tuft.fallen.dye-blue[data-tuft='10']")) == 1
}

test "the tray quotes the tuft that's aimed at, and reports a cut that leaves the point alone" {
  tab = open_tab("/?story=goose&cuts=1")
  tab.hover(tuft(19))
  expect tab.texts(css(".quoted .words"))
    == ["So my sister Maud has stopped speaking to me, which has been lovely."]
  expect effects(tab) == ["Falls alone"]
  clip(tab, [19])
  expect tab.is_visible("Snip! Down went 19.") and effects(tab) == ["It's still a theft"]
}

test "the preview goes when the focus leaves the story" {
  tab = open_tab("/?story=goose&cuts=1")
  tab.focus(line(20))
  expect marked(tab) == [20]
  tab.press("tab")
  expect tab.is_focused("Undo") and marked(tab) == []
}
