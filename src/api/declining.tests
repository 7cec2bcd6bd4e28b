// What declining a request does to the claims that are waiting on it.
import server/scenarios
import ./scenes {
  Region, approve, ask, cover_in, decline_request, is_refused, texts_of, with_three_stations,
}

with scenarios

// Makes a claim that has to wait, and returns its id.
fn offer(region: Region, station: Str, id: Str, engines: [Text]) -> Text {
  reply = region.send(station, id, engines)
  expect reply.status() == 202
  reply.text_at("id")
}

fn status_at(region: Region, path: Str) -> Text { region.officer.get(path).text_at("status") }

fn waiting_ids(region: Region) -> List<Text> {
  texts_of(region.officer.get("/board/waiting-claims"), "claim.id")
}

test "each decline withdraws the station's waiting claim, and a later one can be overridden" {
  with_three_stations(region => {
    id = ask(region.commander, "pine", 2)
    for _ in 0..2 {
      claim_id = offer(region, "pine", id, ["pine-1", "pine-2"])
      expect decline_request(region.chief("pine"), id).status() == 200
      expect status_at(region, "/claims/{claim_id}") == "withdrawn" and waiting_ids(region) == []
      expect is_refused(approve(region.officer, claim_id, 0), 409, "not_waiting")
      expect cover_in(region.officer, "valley") == 2
    }

    third = offer(region, "pine", id, ["pine-1", "pine-2"])
    expect approve(region.officer, third, 0).text_at("status") == "accepted"
    expect ["pine-1", "pine-2"].all(name => status_at(region, "/engines/{name}") == "dispatched")
  })
}

test "a decline leaves accepted claims, other stations' and those for other requests" {
  with_three_stations(region => {
    a = ask(region.commander, "pine", 5)
    accepted = region.send("pine", a, ["pine-1"]).text_at("id")
    b = ask(region.commander, "pine", 1)
    declined = offer(region, "pine", a, ["pine-2"])
    others = [
      offer(region, "crag", a, ["crag-1", "crag-2", "crag-3"]),
      offer(region, "pine", b, ["pine-2"]),
    ]

    expect decline_request(region.chief("pine"), a).status() == 200
    expect status_at(region, "/claims/{declined}") == "withdrawn"
    expect waiting_ids(region) == others
    expect status_at(region, "/claims/{accepted}") == "accepted"
    expect status_at(region, "/engines/pine-1") == "dispatched"
  })
}

test "declining a cover job withdraws a waiting claim too" {
  with_three_stations(region => {
    region.set_minimum("ridge", 3)
    region.set_minimum("valley", 3)
    job = region.only_cover_job()
    claim_id = offer(region, "crag", job, ["crag-1"])
    expect decline_request(region.chief("crag"), job).status() == 200
    expect status_at(region, "/claims/{claim_id}") == "withdrawn"
  })
}
