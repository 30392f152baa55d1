import test_tabs { css, open_tab }

test "the page says where its depths are rough, what a top-up is, and how a mark is rounded"
    with test_tabs {
  tab = open_tab("/")
  tab.click("What the sums take for granted")
  said = tab.texts(css(".assumptions li")).join(" ")
  expect said.contains("the depths in a badly drained pound are rough")
  expect said.contains("gets a top-up, while the boat waits in the lock before it")
  expect said.contains("is the least water that floats the boat")
  expect said.contains("A gauge mark is rounded up")
  expect not said.contains("only before a boat sets off")
}
