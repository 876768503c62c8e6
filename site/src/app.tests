import test_tabs { css, open_tab }
import ./helpers { rates_in_row }

with test_tabs

test "each square shows its rate" {
  tab = open_tab("/")
  expect rates_in_row(tab, 0) == "44432"
  expect rates_in_row(tab, 1) == "4443212"
  expect rates_in_row(tab, 2) == "4432101"
}
