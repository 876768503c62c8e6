import test_tabs { BrowserTab, css }

// The numbers that are drawn on a row of squares, from left to right.
pub fn rates_in_row(tab: BrowserTab, y: Int) -> Text {
  tab.texts(css("[data-square$=',{y}'] .rate")).join("")
}
