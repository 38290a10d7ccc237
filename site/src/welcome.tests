import test_tabs { css }
import ./helpers { open_small }

with test_tabs

test "the welcome isn't cut off on a narrow phone" {
  tab = open_small("/")
  tab.resize(320, 568)
  expect not tab.overflows_horizontally(css(".welcome"))
}
