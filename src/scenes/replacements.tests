// Correcting a meter replacement.
import tasks
import server/scenarios { TestClient }
import ./entries { correct_replacement, put_away, read_meter, replace_meter, swap_parts, take_out }
import ./helpers { add_part, body, expect_saved, june, outcome, with_stock }
import ./lookups { column, exactly, part_hours, verdict }

with scenarios

// L350 is in F, which reads 500 on 1 June. Its meter is replaced on 10 June, and the old one's 650
// is posted as 560. The new one reads 10 on 12 June, when F is put away.
fn with_mistyped_replacement(scene: fn(TestClient, TestClient)) {
  with_stock((ada, wes) => {
    add_part(wes, "L350", "lamp", prior: 350)
    expect_saved(swap_parts(wes, june(1), [("L350", "F")]))
    expect_saved(read_meter(wes, june(1), "F", 500))
    expect_saved(replace_meter(wes, june(10), "F", 560, 0))
    expect_saved(read_meter(wes, june(12), "F", 10))
    expect_saved(put_away(wes, june(12), ["F"]))
    scene(ada, wes)
  })
}

test "a mistyped replacement can be corrected after the new meter has been read" {
  with_mistyped_replacement((ada, wes) => {
    expect part_hours(ada, "L350") == exactly(420) and verdict(ada, "F") == "cleared"
    for _ in 0..2 {
      reply = correct_replacement(wes, june(10), "F", june(10), 650, 0)
      expect reply.status() == 200
      expect reply.body == body("<'at':'{june(10)}','old_hours':650.00,'new_hours':0.00>")
      expect part_hours(ada, "L350") == exactly(510) and verdict(ada, "F") == "too_little_life"
      expect wes.get("/fixtures/F/readings").int_at("items.size") == 3
    }
  })
}

test "a correction has a posting's refusals, and then changes nothing" {
  with_mistyped_replacement((ada, wes) => {
    expect correct_replacement(wes, june(10), "F", june(10), 650, 0).status() == 200
    listed = wes.get("/fixtures/F/readings").body
    for (day, old_hours, new_hours, refusal) in [
      (10, 450, 0, "409 meter_runs_backward"),
      (10, 650, 11, "409 meter_runs_backward"),
      (10, 717, 0, "409 meter_outruns_clock"),
      (12, 650, 0, "409 already_recorded"),
    ] {
      reply = correct_replacement(wes, june(10), "F", june(day), old_hours, new_hours)
      expect outcome(reply) == refusal and part_hours(ada, "L350") == exactly(510)
    }

    expect correct_replacement(wes, june(10), "F", "2027-03-02T00:00:00Z", 650, 0).status() == 400

    // The first of these is a reading, and the second has no entry.
    for at in [june(1), june(2)] {
      expect outcome(correct_replacement(wes, at, "F", at, 500, 500)) == "404 not_found"
    }

    // The take-out goes first, since the new meter has run.
    expect_saved(take_out(wes, june(10), ["F"]))
    expect_saved(put_away(wes, june(8), ["F"]))
    expect outcome(correct_replacement(wes, june(10), "F", june(10), 700, 0))
      == "409 ran_in_storage"
    expect part_hours(ada, "L350") == exactly(510)
    expect wes.get("/fixtures/F/readings").body == listed
  })
}

test "a correction can change a replacement's time, or say that the old meter was dead" {
  with_mistyped_replacement((ada, wes) => {
    expect correct_replacement(wes, june(10), "F", june(9), 650, 0).status() == 200
    expect column(wes.get("/fixtures/F/readings"), "items", "at") == [june(12), june(9), june(1)]
    expect part_hours(ada, "L350") == exactly(510)

    expect correct_replacement(wes, june(9), "F", june(10), none, 0).status() == 200
    expect part_hours(ada, "L350") == "360.00 to 576.00, 216.00 unmetered"
  })
}

test "a correction of the time can only be repeated with its idempotency key" {
  with_stock((_, wes) => {
    expect_saved(replace_meter(wes, june(10), "F", 560, 0))
    keyed = wes.with_header("idempotency-key", "correction")
    first = correct_replacement(keyed, june(10), "F", june(9), 650, 0)
    again = correct_replacement(keyed, june(10), "F", june(9), 650, 0)
    expect first.status() == 200 and again.status() == 200 and again.body == first.body
    expect outcome(correct_replacement(wes, june(10), "F", june(9), 650, 0)) == "404 not_found"
  })
}

test "an unknown fixture has no replacement to correct, and can't be given one" {
  with_stock((_, wes) => {
    expect outcome(correct_replacement(wes, june(10), "H", june(9), 650, 0)) == "404 not_found"
    expect outcome(replace_meter(wes, june(9), "H", 650, 0)) == "404 unknown_fixture"
  })
}

test "of two corrections that arrive at once, only one moves the replacement" {
  with_mistyped_replacement((ada, wes) => {
    people = [ada, wes]
    statuses = simulate(only: [], () => tasks.map_index(2, i => {
      correct_replacement(people[i], june(10), "F", june(8 + i), 600 + i, 0).status()
    }))

    expect statuses.sorted() == [200, 404]
    expect part_hours(ada, "L350") == exactly(if statuses[0] == 200 { 460 } else { 461 })
  })
}
