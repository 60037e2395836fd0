// The address follows the poster, and a link opens it again.
import test_tabs { css, open_tab, wait }
import ./reading { expect_bridge, expect_description }
import ./using {
  choices, choose, fields, messages, new_field, old_field, open_page, repeat_switch, seek, shown,
}

with test_tabs

test "the address carries the poster to a friend" {
  tab = open_page()
  tab.type(new_field, "you & I + 1")
  tab.click("Let this one go next")
  tab.type(new_field, "¿Qué tal?")
  tab.type("Wind", "80")
  tab.type("Slack", "5")
  tab.click("Noon")
  wait(1s)
  expect tab.is_focused("Noon")

  friend = open_tab(tab.address(), browser: "friend")
  controls = [old_field, new_field, "Wind", "Slack"]
  expect controls.map(control => friend.value(control)) == ["you & I + 1", "¿Qué tal?", "80", "5"]
  expect friend.attribute("Noon", "aria-pressed") == "true"
}

test "the address spells out both phrases and every setting" {
  tab = open_page()
  tab.type(old_field, "I must | do it alone")
  tab.type(new_field, "We hold | each other")
  tab.type("Wind", "80")
  wait(1s)
  expect tab.address()
    == "/?old=I%20must%20%7C%20do%20it%20alone&new=We%20hold%20%7C%20each%20other&wind=80&slack=60&light=dawn&ending=hold&old_kept=&new_kept="
}

test "the address is written out at the first choice, even one that changes nothing" {
  tab = open_page(address: "/?old=a&new=b")
  wait(1s)
  expect tab.address() == "/?old=a&new=b"
  tab.click("Dawn")
  wait(1s)
  expect tab.address()
    == "/?old=a&new=b&wind=35&slack=60&light=dawn&ending=hold&old_kept=&new_kept="
}

test "after each choice, the address opens the same page, but with nothing to undo" {
  set_time_limit(120s)
  tab = open_page()
  for choice in choices {
    choose(tab, choice)
    wait(1s)
    expect shown(open_page(address: tab.address())) == shown(tab).replace("[Undo] ", "")
  }
}

// Safari allows 100 changes of address in 30 seconds.
test "while any control is kept busy, the address follows it every 300 to 500 ms" {
  control = each(old_field, new_field, "Wind", "Slack")
  tab = open_page()
  var address = tab.address(), age = 0ms
  for step in 1..=20 {
    tab.type(control, "{step}")
    wait(100ms)
    age += 100ms
    expect age <= 500ms
    if tab.address() == address { continue }
    expect age >= 300ms
    address = tab.address()
    age = 0ms
  }
}

test "a long paste leaves an address that a server will still accept" {
  set_time_limit(120s)
  tab = open_page()
  tab.type(old_field, "fear")
  tab.paste(new_field, "Dear diary. ".repeat(1_500))
  wait(1s)
  expect tab.address().size <= 2_048
  tab.reload()
  expect tab.value(old_field) == "fear"
}

test "a damaged link still shows a bridge" {
  tab = open_page(address: "/?old=%3Cb%3E&wind=900&slack=x&light=night")
  expect tab.is_visible("There are no tiles for “<”. Try A to Z, or digits.")
  expect (tab.value("Wind"), tab.value("Slack")) == ("35", "60")
  expect_bridge(tab, "old", 14)
}

test "a link's kept phrase is on the bridge only if its field is refused" {
  tab = open_page(address: "/?old=Fear&old_kept=DOUBT&new=x~&new_kept=TRUST&wind=0&slack=101")
  expect fields(tab) == ("Fear", "x~")
  expect_description(tab, "FEAR", "TRUST")
  expect (tab.value("Wind"), tab.value("Slack")) == ("0", "60")
  expect tab.is_disabled("Save the animated poster")
}

test "the examples and the usual settings stand in for what a link gets wrong" {
  tab = open_page(address: "/?old=&new=a~&new_kept=b~&wind=100&slack=-1&light=Dusk&ending=loop")
  expect fields(tab) == ("", "a~")
  expect messages(tab) == [
    "Type a few words, up to two rows of 24 characters.",
    "There are no tiles for “~”. Try A to Z, or digits.",
  ]
  expect_description(tab, "I MUST DO IT ALONE", "WE HOLD EACH OTHER")
  expect (tab.value("Wind"), tab.value("Slack")) == ("100", "60")
  expect tab.attribute("Dawn", "aria-pressed") == "true" and not tab.is_checked(repeat_switch)
}

test "a link from before there were two rows keeps its phrases and settings" {
  tab = open_page(
    address: "/?old=fear%20%231&new=Progress%2C%20not%20perfection&wind=80&slack=5&light=dusk&ending=repeat&old_kept=FEAR&new_kept="
  )
  expect fields(tab) == ("fear #1", "Progress, not perfection")
  expect (tab.value("Wind"), tab.value("Slack")) == ("80", "5")
  expect tab.attribute("Dusk", "aria-pressed") == "true" and tab.is_checked(repeat_switch)
  seek(tab, 38_800)
  expect_bridge(tab, "old", 4)
  expect_bridge(tab, "new", 22)
}
