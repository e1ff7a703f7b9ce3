import test_tabs { css, open_tab }

with test_tabs

test "the stage shows or counts all eleven people" {
  tab = open_tab("/")
  expect tab.texts(css(".person .name")) == ["Priya", "Marcus", "Elena", "Kofi", "Hana", "Diego"]
  expect tab.texts(css(".counter")) == ["+5"]
  expect tab.texts(css(".head-count .who")) == ["Amara, Felix, Noor, Oscar, Mei"]
}

test "the interpreter is drawn in her signing space" {
  tab = open_tab("/")
  expect tab.attribute(css(".signer.active .figure"), "viewBox") == "-50 -10 100 90"
  expect tab.count(css(".signer.active .hand")) == 2
}

test "captions wrap to their block" {
  tab = open_tab("/")
  expect tab.texts(css(".captions div"))
    == ["Priya: Captions appear here, right", "beside the interpreter."]
}
