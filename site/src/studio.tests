// Nothing that someone has chosen is lost when the page is loaded again.
import test_tabs { wait }
import ./reading { open_page }

with test_tabs

const repeat_switch = "Repeat the story when it ends"

test "a poster that repeats still does after a reload" {
  tab = open_page()
  tab.click(repeat_switch)
  wait(1s)
  tab.reload()
  expect tab.is_checked(repeat_switch)
}
