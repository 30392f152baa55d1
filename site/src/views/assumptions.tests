import test_tabs { css, open_tab }

test "the page says where its depths are rough, and what its advice never does" with test_tabs {
  tab = open_tab("/")
  tab.click("What the sums take for granted")
  said = tab.texts(css(".assumptions li")).join(" ")
  expect said.contains("the depths in a badly drained pound are rough")
  expect said.contains("only before a boat sets off, and fills no lock ahead of it")
}
