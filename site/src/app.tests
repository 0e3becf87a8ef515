import test_tabs { css, open_tab }

with test_tabs

test "the largest landscape and all of its controls fit on the screen" {
  (width, height) = each((360, 740), (390, 844), (768, 1024), (844, 390), (1024, 700))
  tab = open_tab("/?land=voyage-12")
  tab.resize(width, height)
  expect not tab.overflows_horizontally(css("html"))
  panels = tab.bounding_boxes(css(".brief, .menu, .ledger, .advice"))
  for box in tab.bounding_boxes(css(".tile, .console button")) {
    expect box.x >= 0.0 and box.x + box.width <= F64(width) and box.y + box.height <= F64(height)
    expect not panels.any(panel => panel.overlaps(box))
  }
}

test "a random run of clicks, keys and reloads doesn't break the page" {
  set_time_limit(120s)
  open_tab(each("/", "/?land=voyage-12")).run_random_steps(50)
}
