// Which bog an address opens.
import test_tabs { css, open_tab }
import ../playing { gauges, open_bog, raise, suspect, visit }
import ../rules/bog { Bog }

with test_tabs

// The page runs as JavaScript, and the test that holds every bog to its history doesn't.
test "an address gives the bog with that number" {
  number = each(1, 4321, 9999)
  tab = open_bog(bog: number)
  expect tab.texts(css(".tussock .name")) == Bog.numbered(number).layout.map(it => Text(it.label))
  expect tab.address() == "/?bog={number}"
}

test "an address with no such bog still gives a walk" {
  tab = open_tab(each("/", "/?bog=0", "/?bog=10000", "/?bog=moss"))
  expect tab.count(css(".tussock.open")) == 5
}

test "with no bog in the address, you go on with the last walk that you moved in" {
  tab = open_bog()
  raise(tab, ["curlews"])
  visit(tab, "/?bog=4321")
  tab.click("Notebook")
  suspect(tab, ["Aunt Peg"])
  visit(tab, "/?bog=8")
  visit(tab, "/")
  expect tab.address() == "/?bog=4321"
  tab.click("New bog")
  visit(tab, "/")
  expect tab.address() == "/?bog=7" and gauges(tab) == ["4", "14"]
}
