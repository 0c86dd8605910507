// Runs a meet that was saved when every heat was dealt and any points were taken. It keeps its
// heats, scores by its rising list, and can have new caps.
import exec
import json { Json }
import settings
import ./driver { add, ids, log_in, put, put_time, start, start_on, swim }

// The server of that time wrote these files, so today's can't make them again. The meet has four
// lanes and the points [1, 5]. Its event is seeded with the swimmers "1" to "13", fastest first.
const old_data = embed "saved_with_dealt_heats_data/"

data ShownSwim { heat: Int, lane: Int, swimmer: Text, name: Text, exact_points: Text? = none }
data ShownRace { swims: List<ShownSwim> }
data ShownEvent is Json { stage: Text, races: List<ShownRace> }

// Returns each heat's swimmers, from the lowest lane to the highest.
fn ShownRace.heat_sheet(self) -> Text {
  heats = @swims.chunks_by(each => each.heat)
  heats.map(heat => heat.map(each => each.name).join(" ")).join(" | ")
}

fn main() {
  url = settings.url("URL") else panic("URL isn't set")
  var server = start_on(old_data)
  ref = log_in(url, "host-ref")
  meet = ids(ref, "/meets", "meets")[0]
  event = ids(ref, "/meets/{meet}/events", "events")[0]

  prelims = json.decode<ShownEvent>(ref.get("/meets/{meet}/events/{event}").body).races[0]
  if prelims.heat_sheet() != "12 4 8 | 11 3 7 | 10 2 6 | 9 1 5 13" { panic("the heats changed") }

  // The slowest scratches, and the others finish as they were ranked.
  ranked = prelims.swims.sorted_by(each => each.name.to_int() else 0).map(each => each.swimmer)
  otters = log_in(url, "otters")
  _ = otters.post("/meets/{meet}/events/{event}/entries/{ranked[12]}/scratch", :empty)
  swim(ref, meet, event, "prelims", ranked[..12], gap: 1)
  swim(ref, meet, event, "final", ranked[..4], gap: 1)

  done = json.decode<ShownEvent>(ref.get("/meets/{meet}/events/{event}").body)
  if done.stage != "complete" { panic("the event didn't end") }
  if done.races[0].swims != prelims.swims[..12] { panic("the scratch moved somebody") }
  scored = done.races[1].swims.map(each => "{each.name}={each.exact_points else ""}").join(" ")
  if scored != "3=0 1=1 2=5 4=0" { panic("the final didn't score by the saved list") }
  scores = json.parse(ref.get("/meets/{meet}/scores").body)
  if scores.at("teams").item(0).at("exact_points").text() != "6" { panic("the total is wrong") }

  // A new event takes the meet's list too.
  host = log_in(url, "host")
  timed = add(host, "/meets/{meet}/events", `{"name":"fly","format":"timed_final"}`)
  for id in ranked[..2] {
    put_time(otters, "/meets/{meet}/events/{timed}/entries/{id}", "best_time", 30)
  }

  _ = ref.post("/meets/{meet}/events/{timed}/seed", :empty)
  swim(ref, meet, timed, "final", ranked[..2], gap: 1)
  final = json.decode<ShownEvent>(ref.get("/meets/{meet}/events/{timed}").body).races[0]
  if final.swims.map(each => each.exact_points else "").join(" ") != "1 5" {
    panic("the timed final didn't score by the saved list")
  }

  // Higher caps change nothing else, and are really on the disk.
  caps = `{"events_per_swimmer":50,"entries_per_team":500}`
  totals = ref.get("/meets/{meet}/scores").body
  put(host, "/meets/{meet}/caps", caps)
  _ = exec.stop(server, :kill, 0s)
  server = start()
  shown = json.parse(ref.get("/meets/{meet}").body)
  if shown.at("caps").json() != caps { panic("the new caps were lost") }
  if shown.at("points").decode<List<Int>>() != [1, 5] { panic("the points changed") }
  if ref.get("/meets/{meet}/scores").body != totals { panic("the scores changed") }

  _ = exec.stop(server, :term, 10s)
}
