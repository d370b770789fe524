import test_tabs { css, wait }
import ./player { Refusing, figure, layout, open_game, status, tilt, title }

with test_tabs

test "a copied link opens the same surprise in another browser, without its tilts" {
  set_time_limit(120s)
  tab = open_game("/?surprise=7&from=chat")
  start = layout(tab)
  expect title(tab) == "Surprise No. 7" and figure(tab, "par") == "4"
  expect start.contains("Bottle 1 at B4") and start.contains("Bottle 2 at B1")
  tilt(tab, "up")
  tab.click("Copy link")
  expect status(tab) == "Link copied."
  link = tab.copied() else panic("nothing was copied")
  [scheme, "", host, path] = link.split('/').list() else panic("{link} isn't a whole address")
  expect scheme.starts_with("http") and host != "" and path == "?surprise=7"
  other = open_game("/{path}", browser: "phone")
  expect layout(other) == start and figure(other, "tilts") == "0"
  tilt(tab, "up left down")
  expect status(tab) == "Served in 4 tilts. That can't be beaten."
  tab.reload()
  expect title(tab) == "Surprise No. 7" and figure(tab, "best") == "4"
}

test "a link can be copied during a turn, and from a tray that's served or lost" {
  set_time_limit(120s)
  (keys, last_key, button, usual) = each(
    ("left up", "right", "Next tray", "Served in 3 tilts. That can't be beaten."),
    (
      "up down up down",
      "up",
      "Take it back",
      "The cherry erupted, and the order has to arrive sealed.",
    ),
  )

  tab = open_game()
  tilt(tab, keys)
  tab.press(last_key)
  tab.click("Copy link")
  expect status(tab) == "Link copied." and not tab.is_visible(button)
  wait(5s)
  expect status(tab) == usual
  tab.click("Copy link")
  expect status(tab) == "Link copied." and tab.is_visible(button)
  expect tab.copied()?.ends_with("/?tray=1") == true
  for key in ["z", "y"] { tab.press(key) }
  expect status(tab) == usual
}

test "what Copy link says outlasts a turn and an idle key, until something else is said" {
  tab = open_game("/?tray=2")
  tab.press("right")
  expect status(tab) == ""
  tab.click("Copy link")
  expect status(tab) == "Link copied."
  wait(5s)
  expect status(tab) == "Link copied."
  tab.press("h")
  expect status(tab) == "Tilt left. It takes 1 tilt from here."
  tab.click("Copy link")
  tab.press("y")
  expect status(tab) == "Link copied."
  tab.press("z")
  expect status(tab) == "Undone."
}

test "if the browser won't copy, the message shows the address" with Copier = Refusing {} {
  tab = open_game("/?special=2027-02-14#top")
  tab.resize(320, 600)
  tab.click("Copy link")
  expect status(tab).starts_with("http") and status(tab).ends_with("/?special=2027-02-14")
  expect not tab.overflows_horizontally(css("html, .message"))
}
