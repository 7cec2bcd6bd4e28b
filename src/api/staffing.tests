// Stations that have no chief.
import server/scenarios
import ./scenes { Region, approve, ask, cover_in, enroll, reach_of, with_three_stations }

with scenarios

// A station's first chief has its name.
fn remove(region: Region, person: Str) {
  expect region.officer.delete("/people/{person}").status() == 204
}

test "a fire doesn't wait for a station that has no chief, whose engines are still cover" {
  with_three_stations(region => {
    remove(region, "crag")
    id = ask(region.commander, "crag", 1, priority: "life")
    expect reach_of(region.need(id), region.watch_from(id)) == "district until 12:10"
    expect region.send("pine", id, ["pine-1"]).text_at("status") == "accepted"
    expect cover_in(region.officer, "ridge") == 3
  })
}

test "a fire widens when its helper loses its last chief, and doesn't come back" {
  with_three_stations(region => {
    _ = enroll(region.officer, "cleo", "\{'chief':'crag'}")
    id = ask(region.commander, "crag", 1)
    watch = region.watch_from(id)
    watch.wait_until(12, 2)
    remove(region, "crag")
    expect reach_of(region.need(id), watch) == "area until 12:10"

    watch.wait_until(12, 4)
    region.set_role("cleo", each("'commander'", "\{'chief':'bay'}", "\{'crew':'crag-1'}"))
    expect reach_of(region.need(id), watch) == "district until 12:14"
    watch.wait_until(12, 5)
    region.set_role("cleo", "\{'chief':'crag'}")
    expect reach_of(region.need(id), watch) == "district until 12:14"
  })
}

test "removing a chief widens a fire at once, but a cover job waits out its time" {
  with_three_stations(region => {
    region.set_minimum("valley", 3)
    job = region.only_cover_job()
    id = ask(region.commander, "pine", 1)
    watch = region.watch_from(job)
    watch.wait_until(12, 2)
    remove(region, "crag")
    expect reach_of(region.need(id), watch) == "neighbors until 12:12"
    expect reach_of(region.need(job), watch) == "district until 12:10"

    // A new job doesn't wait for crag.
    region.set_minimum("valley", 4)
    expect region.cover_jobs().map(each_job => reach_of(each_job, watch))
      == ["district until 12:10", "neighbors until 12:12"]
  })
}

test "a station that has no chief keeps its waiting claim, and gets its cover jobs" {
  with_three_stations(region => {
    id = ask(region.commander, "crag", 3)
    waiting = region.send("crag", id, ["crag-1", "crag-2", "crag-3"])
    remove(region, "crag")
    expect approve(region.officer, waiting.text_at("id"), 0).text_at("status") == "accepted"
    expect region.need(region.only_cover_job()).text_at("station") == "crag"
  })
}
