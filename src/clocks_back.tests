// Scenes about the hour that happens twice when the clocks go back, and the one that they skip.
import calls { Edit }
import test_tabs { BrowserTab, css }
import time
import tzdata
import server/scenarios { TestClient, move_clock }
import ./helpers/accounts { signed_in }
import ./helpers/scenes { bought_now, olive_and_sam, skip_to }
import ./helpers/screens { deeds, fill_in, plain_spaces, sam_in_zone, texts }
import ./main { play }
import ./model/samples { ending_on, garden_ask, sample_details }
import ./purchases
import ./requests
import ./sheet
import ./stays

with scenarios

fn utc(text: Str) -> Moment { time.parse("{text}Z") else panic("that's a time") }

// Sam asks for 80 at `asked_at`, and has the stay open in a browser that's in `zone`.
fn after_asking(zone: Str, asked_at: Moment) -> (BrowserTab, TestClient, Text) {
  (olive, _, id) = olive_and_sam()
  last_day = time.Date.of(2027, 12, 1) else panic("that's a day")
  _ = olive.send(Server.stays.describe(id, Edit.of(sample_details(), ending_on(last_day))))
  move_clock(asked_at - Clock.now())
  sam = signed_in("sam")
  sam.send(Server.requests.post(id, garden_ask("Hedge", 80)))
  tab = sam_in_zone(zone, "/stays/{id}")
  (tab, sam, id)
}

fn fill_in_plants(tab: BrowserTab, typed_time: Str) {
  fill_in(tab, "Plants", "Garden", "80", ticking: ["Hedge (+$80.00)"], typed_time: typed_time)
}

fn saved_times(sam: TestClient, id: Str) -> List<Moment> {
  sam.send(Server.sheet.get(id)).lines.map(line => line.purchase.cost.bought_at)
}

const first = "The first one, before the clocks go back"
const second = "The second one, after the clocks go back"

test "a sitter has to say which 1:25 they mean, and the deadline says which 1:11" with test_tabs {
  play(() => {
    (tab, sam, id) = after_asking("America/New_York", utc("2027-11-07T02:10:30"))
    expect plain_spaces(tab.screen())
      .contains("from Nov 7, 1:11 AM (the second one, after the clocks go back), until")
    move_clock(utc("2027-11-07T12:00:00") - Clock.now())
    (typed, choice, saved, verdict): (Str, Str?, Str, Str) = each(
      ("01:25", some(second), "06:25", "allowed after silence"),
      ("01:25", some(first), "05:25", "unapproved"),
      ("02:25", none, "07:25", "allowed after silence"),
    )
    fill_in_plants(tab, "2027-11-07T{typed}")
    if choice is some(label) {
      tab.click("Add to the sheet")
      expect saved_times(sam, id).is_empty() and tab.count(css(".preview")) == 0
      tab.click(label)
    } else {
      expect not tab.is_visible(first)
    }

    expect tab.texts(css(".preview strong")) == ["$80.00 {verdict}"]
    tab.click("Add to the sheet")
    expect saved_times(sam, id) == [utc("2027-11-07T{saved}:00")]
    tab.visit("/stays/{id}/sheet?purchase=1")
    expect tab.texts(css(".reasons strong")) == ["$80.00 {verdict}"]
  })
}

test "a correction keeps the second 1:25, until it's changed to the first" with test_tabs {
  play(() => {
    (tab, sam, id) = after_asking("America/New_York", utc("2027-11-07T02:10:30"))
    move_clock(utc("2027-11-07T12:00:00") - Clock.now())
    fill_in_plants(tab, "2027-11-07T01:25")
    tab.click(second)
    tab.click("Add to the sheet")

    tab.visit("/stays/{id}/sheet?purchase=1")
    tab.click("Edit")
    tab.type("What did you buy?", "Shrubs")
    tab.click("Save")
    expect saved_times(sam, id) == [utc("2027-11-07T06:25:00")]
    expect tab.texts(css(".reasons strong")) == ["$80.00 allowed after silence"]

    tab.click("Edit")
    expect tab.is_checked(second)
    tab.click(first)
    tab.click("Save")
    expect saved_times(sam, id) == [utc("2027-11-07T05:25:00")]
    expect tab.texts(css(".reasons strong")) == ["$80.00 unapproved"]
    expect deeds(tab)[..2] == [
      "Sam corrected “Shrubs” from bought Nov 7, 2027, 1:25 AM (the second one, after the clocks go back) to bought Nov 7, 2027, 1:25 AM (the first one, before the clocks go back)",
      "Sam corrected “Shrubs” from the name “Plants” to “Shrubs”",
    ]
  })
}

// These go back by an hour, by half of one, by two, and across midnight.
table Place | zone: Str {
  new_york  | "America/New_York"
  berlin    | "Europe/Berlin"
  lord_howe | "Australia/Lord_Howe"
  troll     | "Antarctica/Troll"
  santiago  | "America/Santiago"
}

// Types the time that the clocks show at `meant`, and goes by the server's own table of zones.
fn check_time(place: Place, from_change: Duration) {
  local = tzdata.load(place.zone) else panic("that's a zone")
  next = local.next_change(utc("2027-03-01T00:00:00")) else panic("its clocks change")
  is_back = local.offset_at(next).seconds < local.offset_at(next - 1s).seconds
  change = if is_back { next } else { local.next_change(next) else panic("they change again") }
  meant = change + from_change
  choice: Str? = match local.to_moment(local.to_local(meant)) {
    :ambiguous(earlier, _) => if meant == earlier { first } else { second }
    else => none
  }

  (tab, sam, id) = after_asking(place.zone, change + 5h)
  fill_in_plants(tab, local.format("%FT%H:%M", meant))
  tab.click("Add to the sheet")
  if choice is some(label) {
    expect saved_times(sam, id).is_empty()
    tab.click(label)
    tab.click("Add to the sheet")
  }

  expect saved_times(sam, id) == [meant]
  tab.visit("/stays/{id}/sheet?purchase=1")
  which = if choice is some(label) { " ({label.lower_ascii()})" } else { "" }
  for selector in ["tbody td:nth-child(2)", "dialog .titled small"] {
    expect texts(tab, selector)[0].ends_with("{local.format("%-I:%M %p", meant)}{which}")
  }
}

type Minutes = Int where -130 <= it <= 130

test "any time near the clocks going back is saved as it was meant, and shown as only that" (
  place: Place,
  minutes: Minutes,
) with test_tabs {
  set_time_limit(5m)
  play(() => check_time(place, 1m * minutes))
}

test "each minute at an edge of the repeated hour is saved and shown as it was meant"
    with test_tabs {
  play(() => check_time(:new_york, 1m * each(-61, -60, -1, 0, 59, 60)))
}

test "a choice of first or second is forgotten once another time is typed" with test_tabs {
  play(() => {
    (tab, sam, id) = after_asking("America/New_York", utc("2027-11-07T12:00:00"))
    fill_in_plants(tab, "2027-11-07T01:25")
    tab.click(each(first, second))
    tab.type("Date and time", "2027-11-07T01:30")
    tab.click("Add to the sheet")
    expect saved_times(sam, id).is_empty()
      and not tab.is_checked(first)
      and not tab.is_checked(second)
    tab.click("Just now")
    tab.click("Add to the sheet")
    expect saved_times(sam, id).size == 1
  })
}

test "a purchase entered as just now in the repeated hour keeps its moment when it's corrected"
    with test_tabs {
  play(() => {
    (hour, own, other) = each(("05", first, second), ("06", second, first))
    (tab, sam, id) = after_asking("America/New_York", utc("2027-11-07T{hour}:25:40"))
    _ = sam.send(Server.purchases.record(id, bought_now("Plants", :garden, 80)))
    saved = saved_times(sam, id)
    tab.visit("/stays/{id}/sheet?purchase=1")
    tab.click("Edit")
    expect tab.is_checked(own)
    tab.click(other)
    tab.click(own)
    tab.type("What did it cost?", "70")
    tab.click("Save")
    expect saved_times(sam, id) == saved
      and deeds(tab)[0] == "Sam corrected “Plants” from $80.00 to $70.00"
  })
}

test "a correction into the repeated hour has to choose, and can go from the first to the second"
    with test_tabs {
  play(() => {
    (tab, sam, id) = after_asking("America/New_York", utc("2027-11-07T12:00:00"))
    _ = sam.send(Server.purchases.record(id, bought_now("Plants", :garden, 80)))
    saved = saved_times(sam, id)
    tab.visit("/stays/{id}/sheet?purchase=1")
    tab.click("Edit")
    tab.type("Date and time", "2027-11-07T01:25")
    tab.click("Save")
    expect saved_times(sam, id) == saved
    tab.click(first)
    tab.click("Save")
    expect saved_times(sam, id) == [utc("2027-11-07T05:25:00")]
    tab.click("Edit")
    tab.click(second)
    tab.click("Save")
    expect saved_times(sam, id) == [utc("2027-11-07T06:25:00")]
  })
}

test "the tip on when a request was asked says which of a repeated time it was" with test_tabs {
  play(() => {
    (tab, _, _) = after_asking("America/New_York", utc("2027-11-07T06:25:00"))
    expect tab.attribute(css(".asked"), "title").map(tip => plain_spaces(tip))
      == "Nov 7, 2027, 1:25 AM (the second one, after the clocks go back)"
  })
}

test "a time that the clocks skip is moved forward, with nothing asked" with test_tabs {
  play(() => {
    (_, sam, id) = olive_and_sam()
    skip_to(14, 12h)
    tab = sam_in_zone("America/New_York", "/stays/{id}/sheet")
    fill_in(tab, "Kibble", "Pet food", "40", typed_time: "2027-03-14T02:30")
    expect not tab.is_visible(first) and not tab.is_visible(second)
    tab.click("Add to the sheet")
    expect saved_times(sam, id) == [utc("2027-03-14T07:30:00")]
    expect texts(tab, "tbody td:nth-child(2)") == ["Mar 14, 3:30 AM"]
    expect texts(tab, ".totals dd") == ["$40.00", "$0.00", "$0.00", "$0.00"]
  })
}
