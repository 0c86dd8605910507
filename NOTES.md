# Notes

## Open questions about the spec

None.

## What must always hold

1. **Roles.** Only my team's coaches enter my swimmers and squads, only referees seed, record and
   certify, and nobody outside the meet can see or change any of it. Any account that can log in can
   be appointed by its name.
2. **Caps.** No swimmer and no team is ever over a cap, counting legs and squads. Only the host
   changes the caps, and that alters nothing else: no entry, squad, leg, lane, result or score. A
   refusal of new caps names someone in that meet who really is over, with their true count.
3. **Seeding.** A race is seeded in as few heats as will hold it, and I have a lane to myself.
   Nobody slower in my heat is nearer the center, and seeding leaves no empty lane that is. Nobody
   is in an earlier heat than someone slower, except among the last three heats of preliminaries or
   a swim-off. A race that's already saved keeps the heats and lanes that it has.
4. **Finals.** After preliminaries, I'm never left out of the final for someone slower, and a tie
   for the last spot is settled by a swim-off.
5. **Scratches.** When a finalist scratches, the first eligible alternate gets the lane. No race
   waits for a swimmer or a squad that has scratched. Another coach can't wipe my result or move my
   lane, except as their swimmer's scratch requires, and clearing a result never lets a coach reseed
   that final.
6. **Legs.** Nobody holds two legs in one event, or a leg for another team. Every squad with a time
   has four legs. The four who swam never change, even if their result is cleared, and nor does any
   leg in a certified race.
7. **Points.** Tied swimmers split the points for the places that they cover, a disqualified swimmer
   scores nothing and holds nobody back, and no point is made up or lost. Nobody's heat affects
   their place or points. In a new meet, or an event with its own list, a better place never earns
   fewer points than a worse one.
8. **What's permanent.** A certified result never changes, and nor do a meet's name, lanes,
   alternates and points. My team's total is exactly what its certified finals give.

## Other rules

### People and names

- A role needs no consent, and an account's name is matched whatever its case.
- The host can't be removed or replaced. A coach or referee who is removed loses access at once, and
  what they entered or certified stays.
- The host may appoint a former coach as a referee, who can then certify their old team's results.
- Accounts, meets, teams, swimmers and events can't be renamed or deleted.
- A name with a control character gets its 400 after any 403, and ahead of any 409.

### Entries and caps

- A swimmer is known by their id alone, so namesakes are allowed, and each has their own cap.
- `entries_per_team` covers the whole meet.
- Every entry, squad and leg counts toward the caps, even once it's scratched or swum. If several
  caps are full, or too low, the refusal names `events_per_swimmer` first, then `entries_per_team`.
- A `PUT` of an entry or a squad that leaves out `best_time` removes it.
- Any write to the squads of an individual event, or to the entries of a relay, gets `wrong_format`.
  Reading them gives an empty list.

### Squads

- `legs` has to be sent, even if it's empty. After seeding, a `PUT` has to repeat the squad's name
  and best time.
- Where several refusals fit a squad's `PUT`, `certified` comes first, then `has_result`, then
  `seeded`. The first two apply even if it would change nothing. A late new squad or withdrawal
  always gets `seeded`.
- A scratched squad's swimmers can't join another squad of that relay until they're taken out of it.

### Seeding

- An event with no entries or squads can't be seeded.
- A `prelims_final` event has preliminaries, even if all its swimmers would fit in the final.
- Swimmers with equal best times are seeded in the order that they were added to the meet.
- When heat 1 of the preliminaries takes the slowest three, the empty lanes fall in heat 2, or among
  the last three heats if there are just four. In under five lanes, heat 1 may have one swimmer.
- A swim-off and a final are seeded by preliminary times. Equal ones go by any swim-off between
  those swimmers, and then by how they were seeded in the preliminaries.

### Swim-offs, alternates and scratches

- A swim-off with more swimmers than lanes is swum in heats, which are seeded by the same rule as
  the preliminaries, and ranked together by time.
- Swimmers who tie again in a swim-off, or who all fail to finish it, swim off again if a spot still
  hangs on it. A swim-off that a scratch makes needless is dropped, with any results that it had.
- A certification or a scratch is refused if the swim-off that it needs would go over the quota. An
  open swim-off can still be swum again, and its results replaced.
- An alternate is eligible if they finished the preliminaries and haven't scratched. Being
  disqualified in a swim-off, or missing it, loses only that tie: they stay an alternate, behind
  those who finished it.
- The list of alternates refills. When one moves into the final or scratches, the next swimmer
  joins. Everyone who is level with the last alternate is an alternate too.
- A result that a swimmer has when they scratch stands, but can't take them to the final. A referee
  can still replace it. Clearing it empties their lane for good.
- Preliminaries that nobody finishes lead to an empty final, which a referee certifies to end the
  event. So does a timed final that all scratch.

### Scores

- A list of points may have equal values and zeros. An empty one makes a meet, or an event that has
  it as its own, that isn't scored.
- After preliminaries, only finalists score, even if more places have points than there are lanes.
- A tie of more than twelve is refused if any of the places that it covers earns points.
- Teams with equal totals share a place.

### Meets that an older release saved

- One with a rising list of points scores by that list. So does a new event in it that has no list
  of its own.
- A result that was cleared before the server remembered clearings doesn't close a final or fix a
  squad's legs. One that was saved then, and is cleared now, does.
