import server/scenarios { kill, start, wait }
import ./scenes {
  Region, approve, ask, change_rest, close_request, decline_request, is_refused, texts_of,
  with_region, with_three_stations,
}

with scenarios

fn stations_asked(region: Region, id: Str) -> Text {
  region.chiefs.keys()
    .filter(station => region.chief(station).get("/stations/{station}/requests").contains(id))
    .join(" ")
}

test "a request widens by one ring every ten minutes" {
  with_region(region => {
    id = ask(region.commander, "pine", 5)
    wait(9m)
    expect stations_asked(region, id) == "pine oak"
    wait(65s)
    expect stations_asked(region, id) == "pine oak crag"
    wait(10m)
    expect stations_asked(region, id) == "pine oak crag bay"
    wait(10m)
    expect stations_asked(region, id) == "pine oak crag bay surf"
    expect region.chief("surf").get("/stations/surf/requests").int_at("items.0.travel_minutes")
      == 160

    _ = close_request(region.commander, id)
    expect stations_asked(region, id) == ""
  })
}

test "a request catches up on the time that the server was down" {
  with_region(region => {
    id = ask(region.commander, "pine", 5)
    kill()
    wait(25m)
    start([])
    wait(5s)
    expect region.commander.get("/requests/{id}").text_at("open_to") == "neighbors"
  })
}

test "a request widens at once when everyone in reach has declined or sent all that they have" {
  with_region(region => {
    id = ask(region.commander, "pine", 5)
    expect is_refused(decline_request(region.chief("crag"), id), 409, "not_in_reach")
    expect decline_request(region.chief("oak"), id).text_at("open_to") == "area"
    _ = region.send("pine", id, ["pine-1", "pine-2"])
    expect region.need(id).text_at("open_to") == "district"

    // The new ring gets its full ten minutes.
    wait(9m)
    expect decline_request(region.chief("crag"), id).text_at("open_to") == "neighbors"
    wait(9m)
    expect region.need(id).text_at("open_to") == "neighbors"
    expect region.send("oak", id, ["oak-1"]).status() == 201
  })
}

test "nobody waits for stations that are at their minimum, or whose crews are resting" {
  with_region(region => {
    region.set_minimum("valley", 4)
    _ = change_rest(region.chief("crag"), "crag-1", 60)
    expect region.need(ask(region.commander, "pine", 5)).text_at("open_to") == "district"
    inbox = region.chief("crag").get("/stations/crag/requests")
    expect inbox.json_at("items.0.ready") == `["crag-2"]` and inbox.int_at("items.0.spare") == 2
    expect inbox.text_at("items.0.held.crag-1") == "resting"

    _ = change_rest(region.chief("crag"), "crag-2", 60)
    expect region.need(ask(region.commander, "pine", 5)).text_at("open_to") == "neighbors"
  })
}

test "a station that has been asked can still send its engines after the map changes" {
  with_region(region => {
    officer = region.officer
    _ = officer.put("/roads/pine/surf", `{"minutes":30}`)
    region.set_minimum("lake", 2)
    id = ask(region.commander, "pine", 5)
    wait(21m)
    waiting = region.send("bay", id, ["bay-1"]).text_at("id")

    // The fire closes the direct road, and bay's engines can go round by surf.
    expect officer.delete("/roads/crag/bay").status() == 204
    expect stations_asked(region, id) == "pine oak crag bay surf"
    expect approve(officer, waiting, 1).status() == 200

    later = ask(region.commander, "pine", 5)
    wait(11m)
    _ = officer.put("/areas/ridge", `{"district":"east","minimum_cover":0}`)
    expect region.send("crag", later, ["crag-1"]).status() == 201
  })
}

test "a station's list says which engines are too far away, and which have no route" {
  with_three_stations(region => {
    id = ask(region.commander, "pine", 1, travel_limit: 19)
    expect decline_request(region.chief("pine"), id).text_at("open_to") == "everywhere"
    expect region.officer.delete("/roads/crag/bay").status() == 204

    crag = region.chief("crag").get("/stations/crag/requests")
    expect texts_of(crag, "request.id") == [id] and crag.int_at("items.0.travel_minutes") == 20
    expect crag.json_at("items.0.ready") == "[]"
    expect crag.json_at("items.0.held")
      == `{"crag-1":"too_far","crag-2":"too_far","crag-3":"too_far"}`

    bay = region.chief("bay").get("/stations/bay/requests")
    expect texts_of(bay, "request.id") == [id] and not bay.contains(`"travel_minutes"`)
    expect bay.json_at("items.0.ready") == "[]"
    expect bay.json_at("items.0.held") == `{"bay-1":"no_route","bay-2":"no_route"}`
  })
}
