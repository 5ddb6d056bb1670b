import test_tabs { css }
import ../rules/fixtures { north_and_south, weighted_sample }
import ../rules/work { Work }
import ./visit {
  click_label, fill_batch, film, is_within, open_editor, open_sample, open_small, open_with,
  saved_text, seat_tallies, tallies, text_of,
}

with test_tabs

test "a teacher invents an election from a blank form" {
  set_time_limit(2m)
  tab = open_small()
  tab.click("Hang on the line")
  click_label(tab, "South")
  open_editor(tab)
  tab.click("A blank form")
  tab.type("Place", "Room 9")
  tab.type("Orange candidate", "Cats")
  tab.type("Blue candidate", "Dogs")
  tab.type("District 1 name", "Window")
  fill_batch(tab, "District 1 batch 1", "7", "2")
  fill_batch(tab, "District 1 batch 3", "1", "9")
  tab.click("Cast these ballots")
  expect text_of(tab, ".summary .danger")
    == "A country batch in Window needs a number for each candidate."

  tab.click("Remove District 1 batch 2")
  expect text_of(tab, ".summary p")
    == "Every night will end 8 to 11 | A new election clears the line."
  tab.click("Cast these ballots")
  tab.click("Replace it")
  expect tallies(tab) == "0 | 0 | 19" and tab.count(css(".print")) == 0
  tab.click("Skip to the end")
  expect text_of(tab, ".race, .headline") == "Room 9 | Dogs wins"
}

test "changing the ballots keeps each order, and recounts the line" {
  set_time_limit(2m)
  tab = open_small()
  tab.click("Hang on the line")
  open_editor(tab)
  tab.click("Remove District 1 batch 2")
  tab.click("Add a town batch to District 2")
  fill_batch(tab, "District 2 batch 3", "5", "300")
  tab.click("Cast these ballots")
  expect film(tab) == "10 160 70 10 5"
  expect text_of(tab, ".final dd") == "255 | 470"
  tab.click("Undo")
  expect text_of(tab, ".final dd") == "270 | 230"
}

test "removing a district during a count leaves the other with its own batches" {
  tab = open_small()
  tab.click("Count")
  open_editor(tab)
  tab.click("Remove District 1")
  tab.click("Cast these ballots")
  expect film(tab) == "10 70" and text_of(tab, ".frame strong") == "South | South"
  tab.click("Undo")
  tab.click("Skip to the end")
  click_label(tab, "South")
  tab.click("Redo")
  expect tallies(tab) == "80 | 120 | 0"
}

test "the form stops offering districts and batches once there's no room for them" {
  set_time_limit(2m)
  tab = open_sample()
  open_editor(tab)
  for _ in 0..4 { tab.click("Add a district") }
  expect tab.is_disabled("The map is full") and not tab.is_visible("Add a district")
  tab.click("Remove District 12")
  expect tab.is_enabled("Add a district") and not tab.is_visible("The map is full")

  for _ in 0..3 { tab.click("Add a town batch to District 1") }
  for kind in ["town", "country", "mail"] {
    expect tab.is_disabled("Add a {kind} batch to District 1")
    expect tab.is_enabled("Add a {kind} batch to District 2")
  }
}

test "only whole numbers of ballots are taken, and a form isn't lost by a slip" {
  set_time_limit(2m)
  tab = open_small()
  open_editor(tab)
  for entry in ["2.5", "-3", "many", "1000000"] {
    tab.type("District 1 batch 1 orange ballots", entry)
    tab.click("Cast these ballots")
    expect tab.is_visible("Cast these ballots")
  }

  tab.type("District 1 batch 1 orange ballots", "21")
  tab.press("escape")
  tab.click("Keep editing")
  tab.click("A surprise")
  tab.click("Keep editing")
  expect tab.value("District 1 batch 1 orange ballots") == "21"
  tab.click("Cancel")
  tab.click("Discard")
  expect not tab.is_visible("Cast these ballots") and film(tab) == "10 20 160 70 10"
}

test "the browser asks before a reload only while the form has something to lose" {
  set_time_limit(2m)
  tab = open_small()
  open_editor(tab)
  tab.reload()
  open_editor(tab)
  tab.type("Place", "Room 9")
  tab.click("Cast these ballots")
  tab.reload()
  expect tab.browser_messages().is_empty()

  open_editor(tab)
  fill_batch(tab, "District 1 batch 1", "999", "1")
  tab.reload()
  expect tab.browser_messages() == ["Leave site?"]
}

test "choosing Most seats keeps every order and recounts the line, and Undo takes it back" {
  set_time_limit(2m)
  tab = open_sample()
  tab.click("Reverse")
  order = film(tab)
  open_editor(tab)
  expect tab.value("Won by") == "ballots" and not tab.is_visible("District 1 seats")
  tab.type("Won by", "Most seats")
  expect tab.value("District 1 seats") == "1"
  expect text_of(tab, ".totals") == "Every night will end 5 seats to 3, and 30,638 to 25,426"
  tab.click("Cast these ballots")
  expect seat_tallies(tab) == "0 | 0 | 8" and film(tab) == order
  expect text_of(tab, ".print .certain") == "Certain at 2:00 am | Certain at 2:00 am"

  tab.click("Undo")
  expect seat_tallies(tab) == "" and film(tab) == order
  expect text_of(tab, ".print .certain") == "Certain at 1:15 am | Certain at 1:45 am"

  tab.click("Redo")
  tab.reload()
  open_editor(tab)
  for (district, seats) in [(2, 3), (3, 2), (6, 2)] {
    tab.type("District {district} seats", "{seats}")
  }

  expect text_of(tab, ".totals") == "Every night will end 5 seats to 7, and 30,638 to 25,426"
  tab.click("Cast these ballots")
  expect text_of(tab, ".print .certain") == "Certain at 1:45 am | Certain at 12:45 am"
  expect film(tab) == order
}

test "the form keeps seats while it's open, but an election by Most ballots forgets them" {
  set_time_limit(2m)
  tab = open_sample()
  open_editor(tab)
  tab.type("Won by", "Most seats")
  expect tab.value("District 2 name") == "Shutterby"
  tab.type("District 2 seats", "3")
  tab.click("Cast these ballots")

  open_editor(tab)
  for rule in ["Most ballots", "Most seats"] { tab.type("Won by", rule) }
  expect tab.value("District 2 seats") == "3"
  tab.type("Won by", "Most ballots")
  tab.click("Cast these ballots")

  open_editor(tab)
  tab.type("Won by", "Most seats")
  expect tab.value("District 2 seats") == "1"
  expect text_of(tab, ".totals") == "Every night will end 5 seats to 3, and 30,638 to 25,426"
}

test "the form refuses seats that aren't from 1 to 99, names the district and changes nothing" {
  set_time_limit(2m)
  tab = open_with(Work { election: weighted_sample() })
  saved = saved_text(tab)
  open_editor(tab)
  for entry in ["0", "100", "1.5", "two", ""] {
    tab.type("District 6 seats", entry)
    tab.click("Cast these ballots")
    expect text_of(tab, ".summary .danger")
      == "Fogmere needs a whole number of seats, from 1 to 99."
    expect tab.attribute("District 6 seats", "aria-invalid") == "true"
    expect saved_text(tab) == saved
  }

  tab.type("District 6 seats", "99")
  tab.click("Cast these ballots")
  expect seat_tallies(tab) == "0 | 0 | 109"
}

test "the sample, a blank form and a surprise all start as Most ballots" {
  set_time_limit(2m)
  tab = open_with(Work { election: north_and_south(1, [(0, 60, 40), (1, 30, 30)]) })
  open_editor(tab)
  expect tab.value("Won by") == "seats"
  expect text_of(tab, ".totals")
    == "Every night will end 1 seat to 0, with 1 to nobody, and 90 to 70"
  tab.click(each("The sample", "A blank form", "A surprise"))
  expect tab.value("Won by") == "ballots" and not text_of(tab, ".totals").contains("seat")
}

test "the form's rule and seats fit a phone" {
  set_time_limit(2m)
  tab = open_with(Work { election: weighted_sample() })
  tab.resize(360, 740)
  open_editor(tab)
  expect not tab.overflows_horizontally(css(".editor, .fields, .district, .summary"))
  for part in [".editor select", ".district:first-child .seat-count", ".totals"] {
    expect is_within(tab.bounding_box(css(part)), tab.bounding_box(css(".editor")))
  }
}
