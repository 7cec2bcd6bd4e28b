import server/scenarios
import ./scenes { approve, arrive, ask, with_region }

with scenarios

test "the board follows a claim from its override to the arrival of cover" {
  with_region(region => {
    officer = region.officer
    region.set_minimum("valley", 3)
    _ = region.send("pine", ask(region.commander, "pine", 2), ["pine-1", "pine-2"])
    waiting = officer.get("/board/waiting-claims")
    expect waiting.int_at("items.0.cover_left") == 2
      and waiting.int_at("items.0.minimum_cover") == 3
    _ = approve(officer, waiting.text_at("items.0.claim.id"), 2)
    expect officer.get("/board/waiting-claims").int_at("items.size") == 0

    // The filled request is gone, and a later fire comes before the cover job.
    later = ask(region.commander, "surf", 4)
    unfilled = officer.get("/board/unfilled")
    expect unfilled.int_at("items.size") == 2 and unfilled.text_at("items.0.id") == later

    _ = region.send("crag", unfilled.text_at("items.1.id"), ["crag-1"])
    expect officer.get("/board/thin-areas").json_at("items")
      == `[{"name":"valley","cover":2,"minimum_cover":3,"on_the_way":1,"open_jobs":0}]`
    _ = arrive(region.chief("crag"), "crag-1", "pine")
    expect officer.get("/board/thin-areas").int_at("items.size") == 0
  })
}

test "the board is for duty officers" {
  with_region(region => {
    for page in ["unfilled", "waiting-claims", "thin-areas", "release-order"] {
      expect region.commander.get("/board/{page}").status() == 403
    }
  })
}
