# Meet Entry and Seeding

An HTTP service that runs a swim meet, from entries and heat seeding through finals, certified
results and team scores. Every change is on disk before it's acknowledged.

    stet build
    tmp/main

It listens on `HOST` and `PORT` (127.0.0.1 and 8080), and keeps its data in the folder `DATA` (data).

## A small meet

This needs curl and python3.

```sh
call() { curl -s -X "$2" "127.0.0.1:8080$3" -H "Authorization: Bearer $1" ${4:+--json "$4"}; }
field() { python3 -c "import json, sys; print(json.load(sys.stdin)['$1'])"; }
sign_up() { curl -s 127.0.0.1:8080/join -d "name=$1&password=a+long+password" | field token; }
host=$(sign_up hana) ref=$(sign_up ravi) coach=$(sign_up cleo)

meet=/meets/$(call $host POST /meets '{"name": "Spring Gala", "lanes": 8, "points": [9, 7, 6],
  "caps": {"events_per_swimmer": 3, "entries_per_team": 40}}' | field id)
team=$meet/teams/$(call $host POST $meet/teams '{"name": "Otters"}' | field id)
event=$meet/events/$(call $host POST $meet/events '{"name": "100 free"}' | field id)
call $host POST $meet/referees '{"name": "ravi"}'
call $host POST $team/coaches '{"name": "cleo"}'

ann=$(call $coach POST $team/swimmers '{"name": "Ann"}' | field id)
call $coach PUT $event/entries/$ann '{"best_time": 62.34}'

call $ref POST $event/seed
for race in prelims final; do
  call $ref PUT $event/races/$race/results/$ann '{"time": 61.80}'
  call $ref POST $event/races/$race/certify
done
call $coach GET $meet/scores
```

## How an event runs

An event's `stage` goes from `entries` through `prelims`, `swim_off` if it needs one, and `final`, to
`complete`.

1. **Coaches enter swimmers** until a referee seeds the event. A time is a number of seconds, to the
   hundredth. A swimmer with no best time is seeded last.
2. **Seeding** deals the swimmers across the heats, fastest first and starting with the last heat.
   Each heat fills from the center: 4, 5, 3, 6, 2, 7, 1, 8.
3. **A referee records each result,** and can correct it until they certify the race. Certifying
   needs a result for every lane, and is permanent. The races are named `prelims`, `swim-off-1`,
   `swim-off-2` and so on, and `final`.
4. **Certifying seeds the next race.** That's the final, with one swimmer for each lane, or first a
   swim-off if its last spot is tied.
5. **A finalist can scratch** until the final has a result. The first alternate moves in and the
   lanes are seeded again, after a swim-off if alternates are tied for that spot. A scratch from any
   other race leaves the lane empty.
6. **The certified final scores.** `points` is rounded to the hundredth, and `exact_points` is a
   fraction such as `"11/3"`. Totals and team places use the exact points.

There are no relays, and no corrections after certification.

## Routes

`POST /join` and `POST /login` take a `name` and a `password`, and return the `token` that other
routes need. `POST /logout` ends it. `GET /healthz` needs none.

`POST /meets` makes a meet, with the caller as its host. Its settings can't be changed afterward. It
takes `name`, `lanes` (1 to 12), `points` (whole numbers, from first place down), `alternates` (2
unless it's given) and `caps`: `events_per_swimmer`, `entries_per_team` and optionally
`entries_per_team_per_event`. `GET /meets?limit=&from=` lists the caller's meets, and its `next` is
the following page's `from`.

Each person has one role in a meet. All of them can read everything in it, and anyone else gets 404.
These paths follow `/meets/:meet`:

| Request | Who | Body, or what it does |
|-|-|-|
| `GET` with nothing more | anyone in the meet | The settings |
| `GET /people`, `/teams`, `/teams/:team/swimmers`, `/events` | anyone in the meet | Lists |
| `GET /events/:event/entries` | anyone in the meet | The entries |
| `GET /events/:event` | anyone in the meet | Heats, lanes, results, finalists, alternates and scratches |
| `GET /scores` | anyone in the meet | The teams, in order of their totals |
| `POST /teams`, `/events` | host | `{"name": …}` |
| `POST /referees`, `/teams/:team/coaches` | host | `{"name": …}`, the name of their account |
| `DELETE /people/:person` | host, or that person | Ends their role |
| `POST /teams/:team/swimmers` | the team's coach | `{"name": …}` |
| `PUT /events/:event/entries/:swimmer` | the swimmer's coach | `{"best_time": 62.34}` or `{}`. `DELETE` withdraws it |
| `POST /events/:event/seed` | referee | Closes entries and seeds the preliminaries |
| `PUT /events/:event/races/:race/results/:swimmer` | referee | `{"time": 61.8}`, `{"status": "disqualified"}` or `{"status": "no_show"}`. `DELETE` clears it |
| `POST /events/:event/races/:race/certify` | referee | Certifies the race |
| `POST /events/:event/entries/:swimmer/scratch` | the swimmer's coach, or a referee | Withdraws them from a seeded event |

A refusal looks like `{"error": "events_per_swimmer", "message": "…"}`. A write that's repeated with
the same `Idempotency-Key` header is done once.

A host can have 1,000 meets. A meet can have 2,000 people, 500 teams and 500 events, a team 1,000
swimmers, and an event 1,000 entries. A name can have 100 characters, and a time can be a day. There
can be 100 alternates, and points for 100 places, up to 10,000 each.

## What's proved

For every route, and also checked at each write:

- Only the host gives out roles and adds teams and events. Only a swimmer's own coach changes their
  entries, and only that coach or a referee scratches them. Only a referee seeds an event, gives a
  swimmer a result or certifies a race.
- No entry takes a swimmer or a team over a cap, and entries don't change once an event is seeded.
- A certified race never changes, and nor do a meet's settings.

For any swimmers and times:

- Seeding gives each swimmer one lane of their own, in as few heats as will hold them. Nobody is
  nearer the center than a faster swimmer in their heat.
- Those still in the running are split into finalists, the tied and the rest in order of time, and
  are called tied only when equal swimmers lie across the last spot.
- A final has only swimmers who are in the running, which nobody who scratched is. If it leaves one
  of them out, it's full and has nobody slower.
- Tied swimmers get equal shares of exactly the places that they cover. Someone who is disqualified
  or doesn't show scores nothing and takes no place. A final gives out exactly the points for as
  many places as it has finishers, and adding them up by team loses none.

Also, a meet's stored settings, teams, swimmers, entries and results can be opened only for someone
who has a role in it.

## What's only tested

- Against a slow model of whole events: keeping track of who is in the running from race to race,
  that a tie leads to a swim-off and how that orders its swimmers, the list of alternates, and when
  a scratch or a result is refused.
- On a simulated server: that fair requests succeed, what the replies show, that scores count each
  certified final once, that the list of people stays inside its meet, requests that race, and
  crashes and disk faults during certification.
- On the built program: an event with 1,000 swimmers, which then has to survive a kill.

The quotas are checked at each write.
