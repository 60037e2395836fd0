import test_tabs { css, open_tab }

with test_tabs

test "the caption credits the communities who renew the real bridge" {
  credit = open_tab("/").texts(css(".poster text")).join(" ")
  expect credit.contains("Apurímac") and credit.contains("each year by the Quechua communities")
}
