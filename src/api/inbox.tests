import server/scenarios { kill, start, wait }
import ./scenes { Region, ask, with_region }

with scenarios

fn stations_asked(region: Region, id: Str) -> Text {
  region.chiefs.keys()
    .filter(station => region.chief(station).get("/stations/{station}/requests").contains(id))
    .join(" ")
}

test "a request widens by one ring every ten minutes" {
  with_region(region => {
    id = ask(region.commander, "pine", 5)
    wait(9m)
    expect stations_asked(region, id) == "pine oak"
    wait(65s)
    expect stations_asked(region, id) == "pine oak crag"
    wait(10m)
    expect stations_asked(region, id) == "pine oak crag bay"
    wait(10m)
    expect stations_asked(region, id) == "pine oak crag bay surf"
    expect region.chief("surf").get("/stations/surf/requests").int_at("items.0.travel_minutes")
      == 160

    _ = region.commander.post("/requests/{id}/close", "")
    expect stations_asked(region, id) == ""
  })
}

test "a request catches up on the time that the server was down" {
  with_region(region => {
    id = ask(region.commander, "pine", 5)
    kill()
    wait(25m)
    start([])
    wait(5s)
    expect region.commander.get("/requests/{id}").text_at("open_to") == "neighbors"
  })
}
