// A saved dig that can't be read.
import test_tabs { open_tab, wait }
import ../helpers { five_pits, import_table, latest_download, shelves, three_pits }

with test_tabs

const unread_notice = "Your saved dig couldn't be read, so this is a sample."

test "saved text that can't be read gives way to the sample" {
  tab = open_tab("/")
  tab.store(:local, "study", "[1, 2")
  tab.reload()
  expect shelves(tab).size == 13
}

test "she's told if her saved dig can't be read, and can download its text after working on" {
  tab = open_tab("/")
  expect not tab.is_visible(unread_notice)
  import_table(tab, five_pits)
  saved = tab.stored(:local, "study") else ""
  left = saved[..saved.size - 20]
  tab.store(:local, "study", left, is_heard: false)
  tab.reload()
  expect tab.is_visible("Dig: Heron Fen") and tab.is_visible(unread_notice)
  tab.click("Jumble")
  wait(1m)
  expect tab.is_visible(unread_notice)
  tab.click("Download the saved text")
  expect latest_download(tab) == left
  tab.reload()
  expect not tab.is_visible(unread_notice)
}

type Arrival = at_load | from_another_tab | while_asleep

test "however unreadable text arrives, and whatever is wrong with it, she can have it exactly" {
  set_time_limit(240s)
  tab = open_tab("/")
  import_table(tab, three_pits)
  saved = tab.stored(:local, "study") else ""
  damaged: List<Text> = [
    "",
    "null",
    "\u{feff} Café,1\r\n\n",
    saved.replace(`"id":1`, `"id":0`),
    saved.replace("corded", "unknown"),
  ]
  arrival = Arrival.all[each(0..3)]
  for text in damaged {
    before = shelves(tab)
    tab.store(:local, "study", text, is_heard: arrival == :from_another_tab)

    // An open tab keeps its dig until it looks before a save.
    wait(1s)
    expect shelves(tab) == before
    if arrival == :at_load { tab.reload() } else { tab.click("Jumble") }

    expect shelves(tab).size == 13 and tab.is_visible(unread_notice)
    tab.click("Download the saved text")
    wait(2s)
    expect latest_download(tab) == text
    tab.click("Dismiss this notice")
    expect not tab.is_visible(unread_notice)
  }
}

test "the notice outlasts another dig, without calling that a sample" {
  tab = open_tab("/")
  tab.store(:local, "study", "[1, 2")
  tab.reload()
  import_table(tab, three_pits)
  open_tab("/").click("Turn over")
  wait(1s)
  expect tab.is_visible("Your saved dig couldn't be read, so a sample was opened in its place.")
  tab.click("Download the saved text")
  expect latest_download(tab) == "[1, 2"
}

test "there's no notice when a dig can be read, or none is saved" {
  (tab, other) = (open_tab("/"), open_tab("/"))
  other.click("Jumble")
  wait(1s)
  expect not tab.is_visible("Download the saved text")
  tab.store(:local, "study", none)
  wait(1s)
  expect not tab.is_visible("Download the saved text")
}
