# Meet Entry and Seeding

This is an HTTP service that runs a swim meet, from entries and heat seeding through finals,
certified results and team scores. A *host* sets up the meet, *coaches* enter their own swimmers,
and *referees* seed each event into heats and lanes, record its results and certify them. The
service works out who reaches each final and what each team scores. Every change is on disk before
it's acknowledged.

## Running the server

Build the server and start it. It runs until you press Ctrl-C, so give it a terminal of its own. It
prints `ready 8080` once it can take requests.

    stet build
    tmp/main

It takes its settings from these environment variables:

| Setting | What it is | Default |
|-|-|-|
| `HOST` | The address to listen on. Only this machine can reach the default. | 127.0.0.1 |
| `PORT` | The port to listen on. | 8080 |
| `HOSTS` | The names that the server answers to, as in `HOSTS=meet.example.org`. Set it if other machines will use the server. Any other name with a dot then gets 421, though an IP address always works. | none |
| `DATA` | The folder that holds its data. | data |

**Back up before you upgrade,** since an older release may refuse data that a newer one has written.
To do that, stop the server and copy its data folder.

The server is meant for a club's or a league's own network, and isn't made for the open internet.
Anyone who can reach it can make an account and host meets. An email address is only a name here,
and nobody checks whose it is. So hosts should ask people which name they used before appointing
them.

## A small meet

Leave the server running, and paste these steps into a second terminal. They need curl and python3,
and a server on which these three people haven't signed up yet.

First, Hana, Ravi and Cleo sign up. `call` sends a request as one of them, and `field` prints one
field of its reply. This step prints nothing.

```sh
call() {
  curl -s -w '\n' -X "$2" "127.0.0.1:8080$3" -H "Authorization: Bearer $1" \
    -H 'Content-Type: application/json' ${4:+"-d$4"}
}
field() { python3 -c "import json, sys; print(json.load(sys.stdin)['$1'])"; }
sign_up() { curl -s 127.0.0.1:8080/join -d "name=$1&password=a+long+password" | field token; }
host=$(sign_up hana) ref=$(sign_up ravi) coach=$(sign_up cleo)
```

Hana makes a meet with one team and one event. She appoints Ravi to referee and Cleo to coach.

```sh
meet=/meets/$(call $host POST /meets '{"name": "Spring Gala", "lanes": 8, "points": [9, 7, 6],
  "caps": {"events_per_swimmer": 3, "entries_per_team": 40}}' | field id)
team=$meet/teams/$(call $host POST $meet/teams '{"name": "Otters"}' | field id)
event=$meet/events/$(call $host POST $meet/events '{"name": "100 free"}' | field id)
call $host POST $meet/referees '{"name": "ravi"}'
call $host POST $team/coaches '{"name": "cleo"}'
```

Each reply is on a line of its own. The ids differ each time, so they're shown here as `…`.

```text
{"id":"…","name":"ravi","role":"referee"}
{"id":"…","name":"cleo","role":"coach","team":"…"}
```

Cleo adds Ann to her team, and enters her with a best time.

```sh
ann=$(call $coach POST $team/swimmers '{"name": "Ann"}' | field id)
call $coach PUT $event/entries/$ann '{"best_time": 62.34}'
```

```text
{"swimmer":"…","name":"Ann","team":"…","best_time":62.34}
```

Ravi seeds the event, and then records and certifies each race. A recorded result has an empty
reply. The other replies show the whole event, so this prints only the stage that it has reached.

```sh
call $ref POST $event/seed | field stage
for race in prelims final; do
  call $ref PUT $event/races/$race/results/$ann '{"time": 61.80}'
  call $ref POST $event/races/$race/certify | field stage
done
```

```text
prelims

final

complete
```

Ann has won the final, so the Otters have the nine points for first place.

```sh
call $coach GET $meet/scores
```

```text
{"teams":[{"place":1,"team":"…","name":"Otters","points":9.00,"exact_points":"9"}]}
```

## How an event runs

An event's `format` is `prelims_final` unless the host asks for `timed_final` or `relay`. It scores
by the meet's `points` unless it has its own. Neither can be changed.

With `prelims_final`, its `stage` goes from `entries` through `prelims`, `swim_off` if it needs one,
and `final`, to `complete`. A *heat* is a group that races together, a *swim-off* is an extra race
that settles a tie, and to *scratch* is to withdraw from a seeded event.

1. **Coaches enter swimmers** until a referee seeds the event. A time is a number of seconds, to the
   hundredth. A swimmer with no best time is seeded last.
2. **Seeding** deals the fastest swimmers across the last three heats, starting with the last. The
   rest fill any earlier heats in order, so heat 1 has the slowest. In five lanes or more, it takes
   at least three of those. Each heat fills from the center: 4, 5, 3, 6, 2, 7, 1, 8.
3. **A referee records each result,** and can correct it until they certify the race. Certifying
   needs a result for every lane, and is permanent. The races are named `prelims`, `swim-off-1`,
   `swim-off-2` and so on, and `final`.
4. **Certifying seeds the next race.** That's the final, with one swimmer for each lane, or first a
   swim-off if its last spot is tied.
5. **A coach can scratch a finalist** until the final has had a result, even one that's since been
   cleared (409 `final_started`). A referee can whenever it has none, in case one was typed in the
   wrong event. The first alternate moves in and the lanes are seeded again, after a swim-off if
   alternates are tied for that spot. That new final is open to coaches' scratches. A scratch from
   any other race leaves the lane empty, once the swimmer has no result in it.
6. **The certified final scores.** `points` is rounded to the hundredth, and `exact_points` is a
   fraction such as `"11/3"`. Totals and team places use the exact points.

There are no corrections after certification.

The service knows that a race was swum only from its first result. Until that's typed in, a coach
can still scratch a finalist, and a squad's legs can change until it has its own. So record results
promptly.

**A timed final** has one race, `final`, and no finalists, swim-offs or alternates. The fastest fill
the last heat, the next fastest the one before, and so on. In five lanes or more, with several
heats, heat 1 takes at least the slowest three. Places go by time across all heats, and every listed
place scores. If more than twelve tie for a place that earns points, certifying gets 409
`tie_too_large`. Until it's certified, a scratch moves nobody, and a recorded result still scores.

**A relay** is a timed final between squads, and a team can enter several.

- A squad has a `name`, up to four `legs` (its team's swimmers, in swimming order) and optionally a
  `best_time`. Equal best times are seeded in the order entered. Its points go to its team once.
- Its id replaces a swimmer's in the paths for results and scratches. In races and `scratched`, it
  has `squad` and `legs` in place of `swimmer`. Each leg in a reply has `swimmer` and `name`.
- A swimmer can be in one squad of an event (409 `in_another_squad`), and that counts as one of
  their events. A squad counts as one of its team's entries, even when it's empty or scratched.
- After seeding, only its legs can change (409 `seeded`). A time needs four (`legs_missing`).
- Legs are fixed while the squad has a result (`has_result`), and once the race is certified
  (`certified`). If it had four when it got any result, they stay fixed, even if that's cleared or
  the squad scratches.
- A squad in an individual event, or an individual entry in a relay, gets 409 `wrong_format`.

## Routes

`POST /join` and `POST /login` take a `name` and a `password`, and return the `token` that other
routes need. `POST /logout` ends it. `GET /healthz` needs none.

`POST /meets` makes a meet, with the caller as its host. Only its caps can be changed afterward. It
takes `name`, `lanes` (1 to 12), `points` (whole numbers, from first place down), `alternates` (2
unless it's given) and `caps`: `events_per_swimmer`, `entries_per_team` and optionally
`entries_per_team_per_event`. If a place is worth more than the one before it, the meet is refused
with 400 and `"field": "points"`. `GET /meets?limit=&from=` lists the caller's meets, and its `next`
is the following page's `from`.

Each person has one role in a meet. All of them can read everything in it, and anyone else gets 404.
These paths follow `/meets/:meet`:

| Request | Who | Body, or what it does |
|-|-|-|
| `GET` with nothing more | anyone in the meet | The settings |
| `GET /people`, `/teams`, `/teams/:team/swimmers`, `/events` | anyone in the meet | Lists |
| `GET /events/:event/entries`, `/events/:event/squads` | anyone in the meet | The entries, or a relay's squads |
| `GET /events/:event` | anyone in the meet | Heats, lanes, results, finalists, alternates and scratches |
| `GET /scores` | anyone in the meet | The teams, in order of their totals |
| `PUT /caps` | host | What a new meet's `caps` holds. Replaces all three, and returns the settings |
| `POST /teams` | host | `{"name": …}` |
| `POST /events` | host | `{"name": …}`, and optionally `format` and `points`, which are checked as a meet's are |
| `POST /referees`, `/teams/:team/coaches` | host | `{"name": …}`, the name of their account |
| `DELETE /people/:person` | host, or that person | Ends their role |
| `POST /teams/:team/swimmers` | the team's coach | `{"name": …}` |
| `PUT /events/:event/entries/:swimmer` | the swimmer's coach | `{"best_time": 62.34}` or `{}`. `DELETE` withdraws it |
| `POST /events/:event/squads` | a coach, for their team | `{"name": …, "legs": [ids], "best_time": 118.5}` |
| `PUT /events/:event/squads/:squad` | the squad's coach | Replaces those three fields. `DELETE` withdraws it |
| `POST /events/:event/seed` | referee | Closes entries and seeds the first race |
| `PUT /events/:event/races/:race/results/:swimmer` | referee | `{"time": 61.8}`, `{"status": "disqualified"}` or `{"status": "no_show"}`. `DELETE` clears it |
| `POST /events/:event/races/:race/certify` | referee | Certifies the race |
| `POST /events/:event/entries/:swimmer/scratch` | the swimmer's coach, or a referee | Withdraws them from a seeded event |

Caps can go up or down at any stage, and apply from the next request. Leaving out
`entries_per_team_per_event`, or sending null, removes it. Nothing that's entered is ever dropped,
so a cap that a swimmer or a team would already be over gets 409, with that cap's name as its
`error`. Its `over` gives whoever has the highest count for that cap, or one of them if several do.
That has `count` and `team`, with `swimmer` too for `events_per_swimmer`, and `event` too for
`entries_per_team_per_event`. Each of those three is `{"id": …, "name": …}`. Other writes wait while
a lower cap is checked, which takes two or three seconds in a meet with 500,000 swimmers.

A refusal looks like `{"error": "events_per_swimmer", "message": "…"}`. A write that's repeated with
the same `Idempotency-Key` header within a day is done once. A repeat of a seeding, a certification
or a scratch may show the event as it is by then. After someone loses a role in any meet, their
repeats of earlier writes may get 409 `already_done`.

A host can have 1,000 meets. A meet can have 2,000 people, 500 teams and 500 events, a team 1,000
swimmers, and an event 1,000 entries or squads. A name can have 100 characters, and a time can be a
day. There can be 100 alternates, and points for 100 places, up to 10,000 each. An event's swim-offs
can have 2,000 swims in all.

A new name for a meet, team, swimmer, event or squad gets 400 with `"field": "name"` if it has any
of U+0000 to U+001F, U+007F to U+009F, U+2028 or U+2029. Names that were saved with those stay as
they are, and a squad's `PUT` may repeat its own.

## What's proved

Stet's compiler has proved the rules below for every case, and not just for some examples. For a
host, they come to this. Only a team's coach enters its swimmers, and only a referee records or
certifies a result. No entry takes anyone over a cap. In each heat, nobody is seeded nearer the
center than someone faster. Nobody who finished the preliminaries and hasn't scratched is left out
of the final for someone slower. A certified result never changes, and a team's total is exactly
what its certified finals give it.

The proofs are about what the service stores and works out. That a fair request succeeds, and that a
reply shows the right thing, is only tested. The rest of this section gives the exact promises, and
[where they stop](#where-the-proofs-stop).

These hold for every route, and are also checked at each write:

- Only the host gives out roles and adds teams and events, and a meet keeps its host. Only a
  team's own coach changes its entries and squads, and only that coach or a referee scratches them.
  No scratch is undone.
- Only a referee seeds an event, sets or clears a result, or certifies a race. A coach's scratch
  moves nobody else and wipes no result, unless it replaces a swim-off that's no longer needed, or a
  final that follows preliminaries and hasn't started.
- Such a final starts with its first result. Clearing results doesn't undo that, and nor does
  anything else but a referee's scratch.
- No entry, squad or leg takes a swimmer or a team over a cap. Once an event is seeded, it stays
  seeded, and nothing about its entries or squads changes but their legs.
- Only a meet's host changes its caps. That alters no entry, squad, leg, lane, result or score, and
  if everyone was within the old caps, they're within the new ones.
- Only a relay has squads, and it has no entries. Nobody is in two squads of one event, or holds a
  leg for another team. A squad doesn't change while it has a result, or once its race is certified.
- A certified race never changes, and nor do a meet's name, lanes, alternates and points, an event's
  format and points, or the names of teams, swimmers and events.
- In a new meet's points or an event's own, no place is worth more than an earlier one.
- Every new name of a meet, team, swimmer, event or squad passes the check for control characters.
  Which characters that check refuses is only tested, on all of them.

These hold for every event that any route stores:

- Its first race is the one that its format calls for. Each entry or squad is seeded in it once,
  with its own team and best time, and nobody else is. After that the race gains nobody, moves
  nobody, and loses only those who scratch. Later races are seeded by preliminary times.
- In a timed final or a relay, nobody is in an earlier heat than someone with a slower best time,
  and no certified tie of more than twelve covers a place that earns points.
- Every squad with a time has four legs. One that has had any result while it had four never
  changes, even if that result is cleared or the squad scratches.
- In every race, each swimmer has one of the meet's lanes to themselves, and nobody is nearer the
  center than someone in their heat with a faster seed time.
- A race is seeded in as few heats as will hold it, with no empty lane nearer the center than a used
  one. Only a scratch can leave such a gap, and never in a final that follows preliminaries.
- No race waits for a result from a swimmer who has scratched.
- Each of a meet's teams has a total, which is exactly its swimmers' and squads' shares in that
  meet's certified finals, with each final counted once and by its event's points.

These hold for every stored event that has preliminaries:

- A swimmer is *in the running* if they finished the preliminaries and haven't scratched. One has
  *beaten* another by a faster time there, or by an equal time and a better result in a certified
  swim-off.
- A final has only swimmers who are in the running. If it leaves one of them out, it's full, and
  everyone in it has beaten them. So a tie for the last spot waits on a swim-off, and its loser
  never gets a lane ahead of its winner.
- A swim-off is open only while the last spot is tied. It has everyone in that tie, and nobody else
  who is in the running.
- When a finalist scratches, and one alternate has beaten all the others, the final is seeded again
  with that alternate in their place and the same other swimmers.
- Among those in the running, you're a finalist if there are lanes for you and everyone you haven't
  beaten. You're an alternate if those who have beaten you are enough to fill the lanes, but not the
  alternates' spots as well.

These hold for any swimmers and times:

- When a race is seeded, nobody in a heat before its last three has a faster seed time than anyone
  in a later heat.
- If an event's points never rise, nobody in a final scores more than someone who beat them, however
  the ties fall.
- The same results earn the same places and points, however they're spread over heats and lanes.
- Tied swimmers get equal shares of exactly the places that they cover. Someone who is disqualified
  or doesn't show scores nothing and takes no place. A final gives out exactly the points for as
  many places as it has finishers.

These hold for the checks that routes make:

- An open race takes a result for anyone who has a lane in it, and for nobody else. A squad's time
  also needs its four legs.
- It can be certified once everyone in it has a result, and no sooner. The exception is a tie of
  more than twelve for a place that earns points.
- It takes a scratch unless the swimmer has already scratched, or has qualified for a final that has
  a result. A coach's is also refused if that final had one that was cleared. An event that's over
  takes none.
- A new cap is found too low only if a swimmer or a team really would be over it. The one that's
  found is in that meet and over that cap, with their true count, and nobody's count is higher.
- A meet's settings, times and results, and the names of its teams, swimmers, events and squads, can
  be read only for someone who has a role in it. That check gives everyone else the same refusal.

### Where the proofs stop

- They're about what's stored and worked out. That a route passes on what it was sent, and that a
  reply shows what was worked out, is only tested.
- They don't promise that a fair request succeeds, which is only tested. One that passes the checks
  above can still be refused, as a certification or a scratch is by the quota on swim-offs.
- They don't keep outsiders from a meet's list of people, or from the ids that say who is on which
  team and in which event. That no route shows them those is only tested.
- They start from an empty server, and take the store and sign-in on trust. The two lists about
  stored events aren't checked as the server runs, so they don't cover what an older version saved.
- They don't rule out a panic, which would fail one request and save nothing.

## What's only tested

A test tries some cases, where a proof covers them all. Several tests compare the service with a
*model*, which is a slow and simple version of the rules that was written separately.

- A model of an event checks the heats of a small race, which side of the center each swimmer gets,
  the order of equal times, the names of the races, and the statuses, places, points, alternates and
  team places in replies. It does so both directly and through the server, with three teams and five
  events in all three formats.
- The same model checks exactly which heat each swimmer gets, and when heat 1 takes the slowest
  three. It tries preliminaries and swim-offs of 13 to 100 swimmers and timed finals of 1 to 100, in
  every pool.
- A second model checks which entries, squads and new caps are accepted while the caps keep
  changing, and whom a refusal of new caps names.
- A third checks when a squad's legs can change, while results are recorded and cleared.
- Randomly drawn names check that any account that can log in can be appointed.
- A simulated server checks that fair requests succeed, each refusal's code, how points are rounded
  and the legs that replies show. It also tries requests that race or are repeated, and crashes and
  disk faults during certification.
- Tests check that outsiders' replies are the same whether or not a meet exists and whatever has
  happened in it, and that the list of people stays inside its meet. How long a reply takes isn't
  tested.
- The built program runs an event with 1,000 swimmers and a relay with 1,000 squads, which then have
  to survive a kill.
- It also opens three meets that older releases saved. One is from when every heat was dealt and
  points could rise, and it has to keep both, finish and take new caps. One is from before there
  were formats, and it gains a relay. The third has names with control characters, an account named
  by an email address, and results that are cleared before and after the upgrade.

The quotas aren't proved, but are checked at each write. So is the rule that a squad lists at most
four swimmers, each once.
