// Which kinds of part a tour says are missing. The clock is at 13 June, so that no new part has run
// long enough to hold a fixture back.
import server/scenarios
import ./entries { swap_parts, withdraw_swap }
import ./helpers { add_part, expect_saved, expect_withdrawn, june, with_stock_at }
import ./lookups { verdict }

with scenarios

test "a fixture that was robbed of its lamp isn't cleared until it gets another" {
  with_stock_at(june(13), ada => {
    expect_saved(swap_parts(ada, june(1), [("L", "F"), ("N", "F")]))
    expect_saved(swap_parts(ada, june(10), [("L", "shelf")]))

    tour = ada.get("/reports/tour?hours=300")
    expect tour.text_at("items.0.verdict") == "missing_parts"
    expect tour.json_at("items.0.missing") == `["lamp"]`
    expect tour.int_at("items.0.parts.size") == 1
    expect tour.text_at("items.0.parts.0.id") == "N"
    expect tour.json_at("items.0.parts.0.lasts") == "true"

    expect_saved(swap_parts(ada, june(12), [("L2", "F")]))
    expect verdict(ada, "F") == "cleared"
  })
}

test "a module that leaves a fixture takes its lamp with it" {
  with_stock_at(june(13), ada => {
    add_part(ada, "N2", "fan", life: 20_000)
    expect_saved(swap_parts(ada, june(1), [("L", "M"), ("M", "F"), ("N", "F"), ("N2", "G")]))
    expect_saved(swap_parts(ada, june(10), [("M", "G")]))
    expect verdict(ada, "F") == `missing_parts ["lamp","module"]`
    expect verdict(ada, "G") == "cleared"
  })
}

test "a fixture never held a lamp that left a module just as the module went in" {
  with_stock_at(june(13), ada => {
    expect_saved(swap_parts(ada, june(1), [("L", "M"), ("N", "F")]))
    together = swap_parts(ada, june(5), [("M", "F"), ("L", "shelf")])
    expect verdict(ada, "F") == "cleared"

    expect_withdrawn(withdraw_swap(ada, together))
    expect_saved(swap_parts(ada, june(5), [("M", "F")]))
    expect_saved(swap_parts(ada, june(6), [("L", "shelf")]))
    expect verdict(ada, "F") == `missing_parts ["lamp"]`
  })
}

test "a late swap can show that a lamp is missing, until it's withdrawn" {
  with_stock_at(june(13), ada => {
    expect_saved(swap_parts(ada, june(1), [("N", "F")]))
    expect_saved(swap_parts(ada, june(10), [("L", "G")]))
    expect verdict(ada, "F") == "cleared"

    late = swap_parts(ada, june(2), [("L", "F")])
    expect verdict(ada, "F") == `missing_parts ["lamp"]`
    expect_withdrawn(withdraw_swap(ada, late))
    expect verdict(ada, "F") == "cleared"
  })
}

test "an empty fixture has no parts, and lists the kinds that it lost" {
  with_stock_at(june(13), ada => {
    expect_saved(swap_parts(ada, june(1), [("L", "F"), ("N", "F")]))
    expect_saved(swap_parts(ada, june(10), [("L", "shelf"), ("N", "shelf")]))
    expect verdict(ada, "F") == `no_parts ["lamp","fan"]`
    expect verdict(ada, "G") == "no_parts"
  })
}

test "a missing lamp comes before a worn fan, which is still checked" {
  with_stock_at(june(13), ada => {
    add_part(ada, "N2", "fan", life: 100)
    expect_saved(swap_parts(ada, june(1), [("L", "F"), ("N2", "F")]))
    expect_saved(swap_parts(ada, june(10), [("L", "shelf")]))
    expect verdict(ada, "F") == `missing_parts ["lamp"]`
    expect ada.get("/reports/tour?hours=300").json_at("items.0.parts.0.lasts") == "false"

    expect_saved(swap_parts(ada, june(12), [("L2", "F")]))
    expect verdict(ada, "F") == "too_little_life"
  })
}

test "neither one of two lamps nor a part of another kind is missed" {
  with_stock_at(june(13), ada => {
    add_part(ada, "clamp", "other")
    expect_saved(swap_parts(ada, june(1), [("L", "F"), ("L2", "F"), ("clamp", "F")]))
    expect_saved(swap_parts(ada, june(10), [("L2", "shelf"), ("clamp", "shelf")]))
    expect verdict(ada, "F") == "cleared"
  })
}
