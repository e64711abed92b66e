// The reports of hours, by part and by rental.
import server/scenarios
import ./entries { come_back, depart, put_away, read_meter, replace_meter, swap_parts }
import ./helpers { add_part, expect_saved, hire, june, outcome, with_stock, with_stock_at }
import ./lookups { column, range_at, verdict }

with scenarios

test "a late swap turns a lamp's hours into a range, and a late reading makes them exact" {
  with_stock((_, wes) => {
    mo = hire("mo", "manager")
    expect_saved(swap_parts(wes, june(1), [("L", "M"), ("M", "F")]))
    expect_saved(read_meter(wes, june(1), "F", 500))
    expect_saved(read_meter(wes, june(5), "F", 540))
    expect_saved(swap_parts(wes, june(5), [("M", "shelf")]))
    expect range_at(mo.get("/reports/parts/L"), "hours") == "40.00 to 40.00"

    expect_saved(swap_parts(wes, june(4), [("L", "shelf"), ("L2", "M")]))
    listed = mo.get("/reports/parts")
    expect column(listed, "items", "id") == ["L", "L2", "L3", "M", "M2", "N"]
    expect range_at(listed, "items.0.hours") == "16.00 to 40.00"
    expect range_at(listed, "items.1.hours") == "0.00 to 24.00"
    expect range_at(listed, "items.3.hours") == "40.00 to 40.00"
    expect range_at(listed, "items.4.hours") == "0.00 to 0.00"

    expect_saved(read_meter(wes, june(4), "F", 530))
    expect range_at(mo.get("/reports/parts/L"), "hours") == "30.00 to 30.00"
    expect range_at(mo.get("/reports/parts/L2"), "hours") == "10.00 to 10.00"
    expect mo.get("/reports/parts/L9").status() == 404
  })
}

test "a used lamp's hours follow it across a new meter, two fixtures and two rentals" {
  with_stock((ada, _) => {
    add_part(ada, "L100", "lamp", prior: 100)
    expect_saved(swap_parts(ada, june(1), [("L100", "M"), ("M", "F")]))
    expect_saved(depart(ada, june(1), "R", ["F", "G"]))
    expect_saved(read_meter(ada, june(1), "F", 500))
    expect_saved(replace_meter(ada, june(5), "F", 530, 0))
    expect_saved(read_meter(ada, june(10), "F", 20))
    expect_saved(read_meter(ada, june(1), "G", 70))
    expect_saved(read_meter(ada, june(10), "G", 77))
    expect_saved(come_back(ada, june(10), "R", ["F"]))

    // G goes straight on to the next rental, which ends a day before its meter is read.
    expect_saved(swap_parts(ada, june(10), [("M", "G")]))
    expect_saved(depart(ada, june(10), "S", ["G"]))
    expect_saved(come_back(ada, june(19), "S", ["G"]))
    expect_saved(read_meter(ada, june(20), "G", 137))
    expect_saved(swap_parts(ada, june(20), [("L100", "shelf")]))

    lamp = ada.get("/reports/parts/L100")
    expect range_at(lamp, "hours") == "210.00 to 210.00"
    expect range_at(lamp, "fixtures.0.hours") == "50.00 to 50.00"
    expect range_at(lamp, "fixtures.1.hours") == "60.00 to 60.00"
    expect range_at(lamp, "rentals.0.hours") == "50.00 to 50.00"
    expect range_at(lamp, "rentals.1.hours") == "36.00 to 60.00"

    first = ada.get("/reports/rentals/R")
    expect range_at(first, "hours") == "57.00 to 57.00"
    expect range_at(first, "fixtures.1.hours") == "7.00 to 7.00"
    expect column(first, "parts", "id") == ["L100", "M"]
    expect range_at(first, "parts.0.hours") == "50.00 to 50.00"
    expect range_at(ada.get("/reports/rentals"), "items.1.hours") == "36.00 to 60.00"
    expect ada.get("/reports/rentals/T").status() == 404
  })
}

test "two rentals between the same readings each get a range of the lamp's exact hours" {
  with_stock((ada, wes) => {
    expect_saved(swap_parts(wes, june(1), [("L2", "F")]))
    expect_saved(read_meter(wes, june(1), "F", 0))
    expect_saved(depart(wes, june(1), "R", ["F"]))
    expect_saved(depart(wes, june(3), "S", ["F"]))
    expect_saved(read_meter(wes, june(4), "F", 30))
    expect_saved(put_away(wes, june(4), ["F"]))

    lamp = ada.get("/reports/parts/L2")
    expect range_at(lamp, "hours") == "30.00 to 30.00"
    expect column(lamp, "rentals", "id") == ["R", "S"]
    expect range_at(lamp, "rentals.0.hours") == "6.00 to 30.00"
    expect range_at(lamp, "rentals.1.hours") == "0.00 to 24.00"
  })
}

test "times count to the minute and in any zone, and a range is rounded outward" {
  with_stock((ada, wes) => {
    expect_saved(swap_parts(wes, june(1), [("L2", "F")]))
    expect_saved(read_meter(wes, june(1), "F", 0))
    expect outcome(read_meter(wes, "2026-06-01T00:10:00Z", "F", 1)) == "409 meter_outruns_clock"
    reply = read_meter(wes, "2026-06-01T03:00:00+02:00", "F", 1)
    expect reply.status() == 201 and reply.text_at("at") == "2026-06-01T01:00:00.000Z"

    expect_saved(swap_parts(wes, "2026-06-01T00:20:00Z", [("L2", "shelf")]))
    expect range_at(ada.get("/reports/parts/L2"), "hours") == "0.33 to 0.34"
  })
}

test "a lamp that was fitted before the first reading has run no more than that reading" {
  with_stock_at(june(29, hour: 9), ada => {
    expect_saved(swap_parts(ada, june(1), [("L", "F")]))
    expect_saved(read_meter(ada, june(28), "F", 10))

    // It's a moment over 33 hours since that reading.
    expect range_at(ada.get("/reports/parts/L"), "hours") == "0.00 to 43.01"
    expect verdict(ada, "F", "700") == "cleared"

    // That meter turns out to be a new one, and the old one may have run for 19 days.
    expect_saved(replace_meter(ada, june(20), "F", none, 0))
    expect range_at(ada.get("/reports/parts/L"), "hours") == "10.00 to 499.01"
    expect verdict(ada, "F", "700") == "too_little_life"
  })
}

test "every report shows how much of a highest figure no meter covers" {
  with_stock((ada, _) => {
    expect_saved(swap_parts(ada, june(1), [("L", "F")]))
    expect_saved(read_meter(ada, june(2), "F", 500))
    expect_saved(depart(ada, june(2), "R", ["F"]))
    expect_saved(read_meter(ada, june(3), "F", 510))
    expect_saved(replace_meter(ada, june(5), "F", none, 0))
    expect_saved(read_meter(ada, june(6), "F", 5))
    expect_saved(come_back(ada, june(6), "R", ["F"]))
    expect_saved(swap_parts(ada, june(10), [("L", "shelf")]))

    // That's a day before the first reading, two with a dead meter and four after the last reading.
    whole = `{"low":15.00,"high":183.00,"unmetered":168.00}`
    away = `{"low":15.00,"high":63.00,"unmetered":48.00}`
    (lamp, rental) = (ada.get("/reports/parts/L"), ada.get("/reports/rentals/R"))
    for path in ["hours", "fixtures.0.hours"] { expect lamp.json_at(path) == whole }
    expect lamp.json_at("rentals.0.hours") == away
    for path in ["hours", "fixtures.0.hours", "parts.0.hours"] {
      expect rental.json_at(path) == away
    }

    expect ada.get("/reports/parts").json_at("items.0.hours") == whole
    expect ada.get("/reports/rentals").json_at("items.0.hours") == away
  })
}
