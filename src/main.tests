// These tests run the real server on a simulated network, disk and clock.
import json
import server/access_test { Customer }
import server/request_search
import server/scenarios { anonymous }
import ./clients { create_meet, gala, log_in, sign_up }
import ./meet

with scenarios

fn with_server(scenario: fn()) { scenarios.run(main, scenario) }

// ## Meets

test "anyone who is signed in can make a meet, if its settings make sense" {
  with_server(() => {
    host = sign_up("host")
    body = json.encode(gala)
    expect anonymous().post("/meets", body).status() == 401
    made = host.post("/meets", body)
    expect made.status() == 201 and made.int_at("lanes") == 3 and made.int_at("alternates") == 2

    mistakes = [
      (`"lanes":3`, `"lanes":0`),
      (`"lanes":3`, `"lanes":13`),
      ("[6,4,1]", "[6,-4]"),
      ("Gala", " "),
      (`"events_per_swimmer":9`, `"events_per_swimmer":0`),
    ]
    for (good, bad) in mistakes {
      expect host.post("/meets", body.replace(good, bad)).status() == 400
    }
  })
}

// ## Every route at once

// A customer is a meet and its people. The tests below find each route by themselves, and copy
// the requests here for those that they can't make up.
fn set_up_customer(name: Str) -> Customer {
  (host, spare) = (sign_up(name), log_in(name))
  _ = create_meet(host, meet.Meet { ..gala, name })
  Customer { people: [host], leavers: [(spare, spare.new_request("POST", "/logout", ""))] }
}

test "each route keeps meets apart" {
  set_time_limit(5m)
  access_test.run(with_server, set_up_customer)
}

test "no sequence of requests breaks a rule" (seed: request_search.Seed) {
  request_search.run(with_server, seed, set_up_customer)
}
