// Seeding, recording and certifying an event that has preliminaries, on the real server.
import server/scenarios
import ./clients { gala, lanes, names, open_meet, refusal, with_server }
import ./meet { Meet }

with scenarios

test "a referee seeds an event once, which closes its entries" {
  with_server(() => {
    venue = open_meet("host", gala)
    (otters, free) = (venue.add_team("otters"), venue.add_event("free"))
    expect refusal(venue.ref.post("{free}/seed", "")) == "409 no_entries"
    ann = otters.enter_new(free, "Ann")
    _ = otters.enter_new(free, "Bo", 31.00)
    _ = otters.enter_new(free, "Cy", 29.00)
    _ = otters.enter_new(free, "Di", 30.00)
    expect refusal(venue.record(free, "prelims", ann, "30")) == "409 not_seeded"
    expect refusal(otters.coach.post("{free}/seed", "")) == "403 not_referee"

    expect venue.ref.post("{free}/seed", "").text_at("stage") == "prelims"
    expect lanes(otters.coach.get(free)) == ["1/2 Di", "1/3 Ann", "2/2 Cy", "2/3 Bo"]
    expect refusal(venue.ref.post("{free}/seed", "")) == "409 seeded"
    expect refusal(otters.enter(free, otters.add_swimmer("Ed"))) == "409 seeded"
    expect refusal(otters.coach.delete("{free}/entries/{ann}")) == "409 seeded"
  })
}

test "equal best times are seeded in the order that the swimmers were added, whatever their teams" {
  with_server(() => {
    venue = open_meet("host", gala)
    (otters, seals) = (venue.add_team("otters"), venue.add_team("seals"))
    free = venue.add_event("free")
    (sam, ann) = (seals.add_swimmer("Sam"), otters.add_swimmer("Ann"))
    _ = seals.enter_new(free, "Tia", 30.00)
    _ = otters.enter(free, ann, 30.00)
    _ = seals.enter(free, sam, 30.00)
    expect lanes(venue.ref.post("{free}/seed", "")) == ["1/1 Tia", "1/2 Sam", "1/3 Ann"]
  })
}

test "a referee records a result, and can correct or clear it" {
  with_server(() => {
    venue = open_meet("host", gala)
    (otters, free) = (venue.add_team("otters"), venue.add_event("free"))
    ann = otters.enter_new(free, "Ann")
    _ = venue.ref.post("{free}/seed", "")
    result = "{free}/races/prelims/results/{ann}"

    expect refusal(otters.coach.put(result, `{"time":20}`)) == "403 not_referee"
    expect refusal(venue.record(free, "final", ann, "30")) == "404 no_such_race"
    expect refusal(venue.record(free, "prelims", otters.add_swimmer("Bo"), "30"))
      == "404 not_in_race"
    for bad in [`{}`, `{"time":-1}`, `{"status":"disqualified","time":30}`] {
      expect venue.ref.put(result, bad).status() == 400
    }

    expect venue.record(free, "prelims", ann, "30.45").status() == 204
    expect venue.host.get(free).json_at("races.0.swims.0.time") == "30.45"
    expect venue.record(free, "prelims", ann, "disqualified").status() == 204
    expect venue.host.get(free).text_at("races.0.swims.0.status") == "disqualified"
    expect venue.ref.delete(result).status() == 204
    expect not venue.host.get(free).body.contains("status")
  })
}

test "certifying the preliminaries seeds the final, after a swim-off if its last spot is tied" {
  with_server(() => {
    venue = open_meet("host", gala)
    (otters, free) = (venue.add_team("otters"), venue.add_event("free"))
    ids = ["Ann", "Bo", "Cy", "Di", "Ed", "Flo"].map(name => otters.enter_new(free, name))
    _ = venue.ref.post("{free}/seed", "")
    expect refusal(venue.swim(free, "prelims", [], [])) == "409 missing_results"
    expect refusal(otters.coach.post("{free}/races/prelims/certify", "")) == "403 not_referee"

    waiting = venue.swim(free, "prelims", ids, ["31", "30", "32", "32", "33", "disqualified"])
    expect waiting.text_at("stage") == "swim_off" and lanes(waiting) == ["1/2 Cy", "1/3 Di"]
    expect names(waiting, "finalists") == ["Bo", "Ann"] and names(waiting, "tied") == ["Cy", "Di"]
    expect refusal(venue.swim(free, "prelims", [], [])) == "409 certified"
    expect refusal(venue.record(free, "prelims", ids[0], "29")) == "409 certified"

    ready = venue.swim(free, "swim-off-1", ids[2..4], ["29.5", "29"])
    expect ready.text_at("stage") == "final" and lanes(ready) == ["1/1 Di", "1/2 Bo", "1/3 Ann"]
    expect names(ready, "alternates") == ["Cy", "Ed"]
    expect ready.text_at("races.1.certified_by")
      == venue.ref.get("{venue.path}/people").text_at("people.1.id")
  })
}

test "a swim-off with more than three heats is seeded as the preliminaries were" {
  with_server(() => {
    venue = open_meet("host", Meet { ..gala, lanes: 2 })
    (otters, free) = (venue.add_team("otters"), venue.add_event("free"))
    ids = "A B C D E F G H".words().map(name => otters.enter_new(free, name))
    sheet: List<Text> = ["1/1 G", "1/2 H", "2/1 C", "2/2 F", "3/1 B", "3/2 E", "4/1 A", "4/2 D"]
    expect lanes(venue.ref.post("{free}/seed", "")) == sheet

    tied = venue.swim(free, "prelims", ids, ["30.00"; 8])
    expect tied.text_at("races.1.name") == "swim-off-1" and lanes(tied) == sheet
  })
}

test "only a swimmer who finished has a place, and the others are shown with the reason" {
  with_server(() => {
    venue = open_meet("host", gala)
    (otters, free) = (venue.add_team("otters"), venue.add_event("free"))
    ids = ["Ann", "Bo", "Cy"].map(name => otters.enter_new(free, name))
    _ = venue.ref.post("{free}/seed", "")
    shown = venue.swim(free, "prelims", ids, ["no_show", "31", "disqualified"])
    expect names(shown, "races.0.swims") == ["Cy", "Ann", "Bo"]
    for i, status in ["disqualified", "no_show", "finished"] {
      expect shown.text_at("races.0.swims.{i}.status") == status
      expect shown.json_at("races.0.swims.{i}").contains(`"place"`) == (status == "finished")
    }

    expect shown.int_at("races.0.swims.2.place") == 1
  })
}

test "an event has as many alternates as the host asked for" {
  with_server(() => {
    alternates = each(1, 3)
    venue = open_meet("host", Meet { ..gala, lanes: 1, alternates })
    (otters, free) = (venue.add_team("otters"), venue.add_event("free"))
    ids = ["Ann", "Bo", "Cy", "Di", "Ed"].map(name => otters.enter_new(free, name))
    _ = venue.ref.post("{free}/seed", "")
    shown = venue.swim(free, "prelims", ids, ["30", "31", "32", "33", "34"])
    expect names(shown, "alternates").join(" ") == if alternates == 1 { "Bo" } else { "Bo Cy Di" }
  })
}
