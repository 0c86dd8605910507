// Making and listing meets, on the real server.
import json
import server/scenarios { anonymous }
import ./clients { create_meet, gala, log_in, refusal, sign_up, with_server }
import ./meet { Meet }

with scenarios

test "anyone who is signed in can make a meet, if its settings make sense" {
  with_server(() => {
    host = sign_up("host")
    body = json.encode(gala)
    expect anonymous().post("/meets", body).status() == 401
    made = host.post("/meets", body)
    expect made.status() == 201 and made.int_at("lanes") == 3 and made.int_at("alternates") == 2

    mistakes = [
      (`"lanes":3`, `"lanes":0`),
      (`"lanes":3`, `"lanes":13`),
      ("[6,4,1]", "[6,-4]"),
      ("Gala", " "),
      (`"events_per_swimmer":9`, `"events_per_swimmer":0`),
    ]
    for (good, bad) in mistakes {
      expect host.post("/meets", body.replace(good, bad)).status() == 400
    }
  })
}

test "a new meet's points can stay level, but can't rise" {
  with_server(() => {
    (host, body) = (sign_up("host").with_header("idempotency-key", "once"), json.encode(gala))
    for points in ["[9,6,7]", "[5,0,1]", "[1,5]", "[6,4,1,0,0,1]"] {
      refused = host.post("/meets", body.replace("[6,4,1]", points))
      expect refusal(refused) == "400 bad_request" and refused.text_at("field") == "points"
    }

    // Those saved nothing, and didn't use up the key.
    expect host.get("/meets").int_at("meets.size") == 0
    expect host.post("/meets", body).status() == 201
    for points in ["[5,5,0,0]", "[7]", "[]"] {
      made = log_in("host").post("/meets", body.replace("[6,4,1]", points))
      expect made.status() == 201 and made.json_at("points") == points
    }
  })
}

test "meets are listed a page at a time, newest first" {
  with_server(() => {
    host = sign_up("host")
    for name in ["Spring", "Summer"] { _ = create_meet(host, Meet { ..gala, name }) }
    first = host.get("/meets?limit=1")
    expect first.int_at("meets.size") == 1 and first.text_at("meets.0.name") == "Summer"
    expect host.get("/meets?from={first.text_at("next")}").text_at("meets.0.name") == "Spring"
  })
}
