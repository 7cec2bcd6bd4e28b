import server/scenarios { wait }
import ./api/scenes { Region, approve, arrive, ask, with_region }

with scenarios

fn order(region: Region, query: Str = "") -> Text {
  listed = region.officer.get("/board/release-order{query}")
  List
    .filled_by(listed.int_at("items.size"), i => {
      "{listed.text_at("items.{i}.engine.name")} {listed.text_at("items.{i}.reason")}"
    })
    .join(", ")
}

test "tired crews go first, then as many as a thin home lacks, then the longest away" {
  with_region(region => {
    (fire, other_fire) = (ask(region.commander, "crag", 5), ask(region.commander, "bay", 1))
    wait(1h)
    for (station, id, engine) in [
      ("surf", fire, "surf-1"),
      ("bay", other_fire, "bay-1"),
      ("pine", fire, "pine-2"),
      ("pine", fire, "pine-1"),
    ] {
      _ = region.send(station, id, [engine])
      wait(2h, jumps: 2)
    }

    expect order(region)
      == "surf-1 longest_away, bay-1 longest_away, pine-2 longest_away, pine-1 longest_away"
    region.set_minimum("valley", 3)
    wait(9h, jumps: 2)
    expect order(region)
      == "surf-1 shift_over, pine-2 home_is_thin, bay-1 longest_away, pine-1 longest_away"
    expect order(region, "?request={other_fire}") == "bay-1 longest_away"

    // One engine on its way home is all that the valley lacks.
    _ = region.commander.post("/engines/pine-2/release", "")
    expect order(region) == "surf-1 shift_over, bay-1 longest_away, pine-1 longest_away"
  })
}

test "engines that stand in are listed only as far as their area can spare them" {
  with_region(region => {
    for (minimum, engine) in [(5, "crag-2"), (6, "crag-1")] {
      region.set_minimum("valley", minimum)
      job = region.officer.get("/board/unfilled")
      _ = region.send("crag", job.text_at("items.0.id"), [engine])
      _ = arrive(region.chief("crag"), engine, job.text_at("items.0.station"))
      wait(1m)
    }

    expect order(region) == ""
    region.set_minimum("valley", 5)
    expect order(region) == "crag-2 cover_not_needed"
  })
}
