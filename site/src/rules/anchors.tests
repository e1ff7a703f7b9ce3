const screen = Extent { width: 100, height: 60 }

const least = Minimums {
  interpreter: Extent { width: 30, height: 30 },
  captions: Extent { width: 50, height: 10 },
}

const drawn = Anchors {
  interpreter: Rect(0, 0, 40, 40),
  captions: Rect(0, 45, 100, 15),
  partner: Rect(40, 0, 40, 40),
}

test "captions that are drawn over the interpreter make way" {
  expect place(Anchors { ..drawn, captions: Rect(0, 30, 100, 30) }, screen, least)
    == Anchors { ..drawn, captions: Rect(0, 40, 100, 20) }
}

test "an interpreter who's drawn too small grows to the minimum" {
  expect place(Anchors { ..drawn, interpreter: Rect(0, 0, 5, 5) }, screen, least)
    == Anchors { ..drawn, interpreter: Rect(0, 0, 30, 30) }
}

test "an interpreter who fills the screen shrinks only until there's room for the others" {
  expect place(Anchors { ..drawn, interpreter: Rect(0, 0, 100, 60) }, screen, least)
    == Anchors { ..drawn, interpreter: Rect(0, 0, 65, 45), partner: Rect(65, 0, 30, 40) }
}

test "captions give up spare room for a handover" {
  greedy = Anchors { ..drawn, captions: Rect(40, 0, 60, 60) }
  expect place(greedy, screen, least) == Anchors { ..drawn, captions: Rect(40, 40, 60, 20) }
}

test "each tightest screen fits, and one a pixel smaller doesn't" {
  (width, height) = each((60, 40), (110, 30), (50, 70))
  expect place(drawn, Extent { width, height }, least) is not none
  expect place(drawn, Extent { width: width - 1, height }, least) is none
  expect place(drawn, Extent { width, height: height - 1 }, least) is none
}
