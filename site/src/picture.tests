import test_tabs { css, open_tab }
import ./reading { expect_bridge, seek }

with test_tabs

test "the old phrase hangs between handrail and footway until it's cut" {
  tab = open_tab("/")
  for time in [0, 4_000, 35_400] {
    seek(tab, time)
    expect_bridge(tab, "old", 14)
  }
}
