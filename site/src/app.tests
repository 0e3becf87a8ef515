import test_tabs { BrowserTab, css, open_tab, wait }

with test_tabs

test "the largest landscape and all of its controls fit on the screen" {
  (width, height) = each((360, 740), (390, 844), (768, 1024), (844, 390), (1024, 700))
  tab = open_tab("/?land=voyage-12")
  tab.resize(width, height)
  expect not tab.overflows_horizontally(css("html"))
  panels = tab.bounding_boxes(css(".brief, .menu, .ledger, .advice"))
  for box in tab.bounding_boxes(css(".tile, .console button")) {
    expect box.x >= 0.0 and box.x + box.width <= F64(width) and box.y + box.height <= F64(height)
    expect not panels.any(panel => panel.overlaps(box))
  }
}

fn open_on_short_phone(code: Str) -> BrowserTab {
  tab = open_tab("/?land={code}")
  tab.resize(390, 664)
  tab
}

// Every tile and button is wholly on a short phone's screen, and none covers another.
fn expect_all_in_view(tab: BrowserTab) {
  wait(1s)
  boxes = tab.bounding_boxes(
    css(".tile, .menu button, .leg, .console:not(.away) button, .verdict button")
  )
  for index, box in boxes {
    expect box.x >= 0.0 and box.x + box.width <= 390.0
    expect box.y >= 0.0 and box.y + box.height <= 664.0
    expect not boxes[..index].any(other => other.overlaps(box))
  }
}

test "the last two stops of the voyage fit on a short phone" {
  expect_all_in_view(open_on_short_phone(each("voyage-11", "voyage-12")))
}

test "a random run of clicks, keys and reloads doesn't break the page" {
  set_time_limit(120s)
  open_tab(each("/", "/?land=voyage-12")).run_random_steps(50)
}
