import test_tabs { css, open_tab }

with test_tabs

test "every incident is a tuft and a sentence" {
  tab = open_tab("/")
  expect tab.count(css(".tuft")) == 20 and tab.count(css(".ramble .words")) == 20
  expect tab.texts(css(".ramble .words"))[..2] == [
    "It was the winter of the big frost, when the milk came in slices.",
    "So the Major's prize goose froze to his pond by both feet.",
  ]
}
