import test_tabs { css, open_tab }
import ../helpers { bill_button }

with test_tabs

test "each hotel that the keyboard reaches comes out from behind the controls" {
  set_time_limit(2m)
  tab = open_tab("/")
  tab.resize(each(740, 900, 1100), 700)
  tab.focus("Edit Canal House")
  for _ in 0..11 {
    tab.press("shift+tab")
    controls = tab.bounding_box(css(".corner"))
    expect tab.bounding_box(css(".hotel :focus")).x >= controls.x + controls.width
  }
}

test "the keyboard brings each bill's button into view, opens it, and gets the focus back" {
  set_time_limit(2m)
  tab = open_tab("/")
  tab.resize(740, 700)
  names = tab.texts(css(".hotel h3"))
  tab.focus("Coach parking weight")
  for i, name in reverse names {
    tab.press("shift+tab")
    controls = tab.bounding_box(css(".corner"))
    expect tab.bounding_box(bill_button(i + 1)).x >= controls.x + controls.width
    tab.press("enter")
    expect tab.texts(css("dialog h2")) == ["The bill at {name}"]
    tab.press("escape")
  }
}
