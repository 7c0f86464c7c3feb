import test_tabs { BrowserTab, css, wait }
import ./eyes { color_at, draw_rod, hold, is_dark, look, open_dish, open_empty_dish }

with test_tabs

const back = "Back to my dish"

fn choose(tab: BrowserTab, label: Str) {
  tab.click(label)
  wait(140ms)
}

test "a dish comes back with its notebook, and the controls stay as they're set" {
  set_time_limit(2m)
  tab = open_empty_dish()
  draw_rod(tab, 0.0, 30.0)
  wait(3s)
  choose(tab, "Pause")
  notebook = tab.texts(css("aside section"))[1..].list()
  expect not tab.is_visible(back)

  for label in ["Starfish", "Rinse", "Fill what I draw with both proteins", "Rings", back] {
    choose(tab, label)
  }

  expect tab.texts(css("aside section"))[1..] == notebook and not tab.is_visible(back)
  expect tab.texts(css(".flasks .tally")) == ["MinD 11,543,000", "MinE 9,634,400"]
  expect tab.texts(css(`.toolbar [aria-pressed="true"]`)) == ["Rinse", "Waves", ""]
  expect tab.attribute("Pause", "aria-pressed") == "true"
  expect not tab.is_checked("Fill what I draw with both proteins")
  look(tab)
  expect [-12.0, 0.0, 12.0].any(x => not is_dark(color_at(tab, x, 30.0)))
}

test "the button swaps two dishes of the student's, and a reload forgets them" {
  set_time_limit(2m)
  tab = open_empty_dish()
  draw_rod(tab, 0.0, 0.0)
  choose(tab, "An empty dish")
  draw_rod(tab, 0.0, -20.0)
  draw_rod(tab, 0.0, 20.0)
  for (label, cells) in [(back, "1 cell"), (back, "2 cells"), ("An empty dish", "0 cells")] {
    choose(tab, label)
    expect tab.is_visible("{cells} in the dish") and tab.is_visible(back)
  }

  tab.reload()
  wait(140ms)
  expect not tab.is_visible(back)
}

fn lit(tab: BrowserTab) -> List<Text> {
  labels = tab.texts(css(".slides .primary"))
  expect tab.texts(css(`.slides [aria-pressed="true"]`)) == labels
  labels
}

test "only the slide that's showing is lit, until it's pressed on" {
  set_time_limit(2m)
  tab = open_dish()
  wait(140ms)
  expect lit(tab) == ["Sampler"]
  choose(tab, "Rods")
  expect lit(tab) == ["Rods"] and not tab.is_visible(back)
  hold(tab, 0.0, 0.0, 70ms)
  expect lit(tab) == []
  choose(tab, "Coil")
  expect lit(tab) == ["Coil"]
  choose(tab, back)
  expect lit(tab) == [] and tab.is_visible("6 cells in the dish")
  choose(tab, "An empty dish")
  expect lit(tab) == []
}

test "the growth switch shows the dish's own setting, and flipping it puts out the lit slide" {
  set_time_limit(2m)
  tab = open_dish()
  expect not tab.is_checked("Cells grow")
  choose(tab, "Colony")
  expect lit(tab) == ["Colony"] and tab.is_checked("Cells grow")
  expect tab.is_visible("1 cell in the dish")
  choose(tab, "Cells grow")
  expect lit(tab) == [] and not tab.is_checked("Cells grow")
  choose(tab, "Cells grow")
  for (label, is_on) in [("Rods", false), ("An empty dish", false), (back, true)] {
    choose(tab, label)
    expect tab.is_checked("Cells grow") == is_on
  }

  choose(tab, "An empty dish")
  expect tab.is_checked("Cells grow")
}
