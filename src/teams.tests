// Teams, their coaches and their swimmers, on the real server.
import server/scenarios
import ./clients { gala, named, open_meet, refusal, with_server }

with scenarios

test "the host adds teams and coaches, and each coach adds their own swimmers" {
  with_server(() => {
    venue = open_meet("host", gala)
    (otters, seals) = (venue.add_team("otters"), venue.add_team("seals"))
    expect venue.ref.get("{venue.path}/teams").text_at("teams.1.name") == "seals"
    expect venue.ref.get("{venue.path}/people").text_at("people.2.team") == otters.id

    ann = otters.add_swimmer("Ann")
    expect seals.coach.get("{otters.path}/swimmers").text_at("swimmers.0.id") == ann
    expect seals.coach.get("{seals.path}/swimmers").int_at("swimmers.size") == 0
    for other in [seals.coach, venue.ref, venue.host] {
      expect refusal(other.post("{otters.path}/swimmers", named("Bo"))) == "403 not_their_coach"
    }

    expect refusal(venue.host.post("{otters.path}/coaches", named("host-ref"))) == "409 has_role"
    expect venue.host.post("{venue.path}/teams/nothing/coaches", named("seals")).status() == 404
  })
}
