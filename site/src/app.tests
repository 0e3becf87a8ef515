// The page as a whole. Each part of it has a file of its own, and playing.tests has their helpers.
import test_tabs { open_tab }

test "a random run of clicks, keys and reloads doesn't break the page" with test_tabs {
  set_time_limit(120s)
  open_tab(each("/", "/?land=voyage-12", "/?land=convoy-1")).run_random_steps(50)
}
