# Notes

## Open questions about the spec

None.

## What must always hold

1. Only my team's coaches enter my swimmers and squads, only referees seed, record and certify, and
   nobody outside the meet can see or change any of it. Another coach can't wipe my result or move
   my lane, except as their swimmer's scratch requires.
2. No swimmer and no team is ever over a cap, counting legs and squads, even when the caps change.
3. Every swimmer in a race has a lane to themselves, and nobody in my heat who is slower than me is
   nearer the center. Seeding uses as few heats as will hold the race, and leaves no empty lane
   nearer the center than mine.
4. After preliminaries, I'm never left out of the final for someone slower, and a tie for the last
   spot is settled by a swim-off. When one of those finalists scratches, the first eligible
   alternate gets the lane. No race waits for a swimmer or a squad that has scratched.
5. Tied swimmers split the points for the places that they cover, a disqualified swimmer scores
   nothing and holds nobody back, and no point is made up or lost.
6. A certified result never changes, and my team's total is exactly what its certified finals give.
7. Everyone in one of a race's last three heats is seeded at least as fast as everyone in the heats
   before those. Nobody in one of those earlier heats is seeded faster than anyone in a later heat.
   A race that was saved before this rule keeps the heats and lanes that it had.
8. In a new meet, or an event with its own list, a better place never earns fewer points than a
   worse one. A meet that was saved with a rising list still runs, and scores by that list. So does
   a new event in it that has no list of its own.
9. Nobody holds two legs in one event, or a leg for another team. Every squad with a time has four
   legs, and those in a certified race never change.
10. In a timed final or a relay, nobody is seeded in an earlier heat than someone slower, and
    nobody's heat affects their place or points.
11. Only a meet's host changes its caps. Its name, lanes, alternates and points never change.
12. Changing the caps never adds, removes or alters an entry, a squad, a leg, a lane, a result or a
    score.
13. Any account that can log in can be appointed by its name.
14. Clearing a result never lets a coach reseed that final, or change the four who swam a relay.
15. A refusal of new caps names someone in that meet who really is over, with their true count.

## Other rules

- `entries_per_team` covers the whole meet. The cap for each event is optional.
- New caps have to hold every entry, squad and leg, even those that are scratched or already swum.
  If several are too low, the refusal names `events_per_swimmer` first, then `entries_per_team`.
- A swimmer is known by their id alone, so namesakes are allowed, and each has their own cap.
- Anyone with an account may host.
- A role needs no consent, and an account's name is matched whatever its case.
- The host may appoint a former coach as a referee, who can then certify their old team's results.
- A new meet's points may have equal values and zeros. An empty list makes a meet that isn't scored.
- An event's own empty list makes an event that isn't scored.
- An event with no entries or squads can't be seeded. Preliminaries that nobody finishes lead to an
  empty final, which a referee certifies to end the event. So does a timed final that all scratch.
- A `prelims_final` event has preliminaries, even if all its swimmers would fit in the final.
- In preliminaries with more than three heats and five lanes or more, heat 1 is seeded with at least
  three swimmers. The empty lanes then fall in heat 2, or among the last three heats if there are
  just four. In a narrower pool, heat 1 may have one swimmer.
- Equal best times are seeded in the order that the swimmers were added to the meet.
- A swim-off and a final are seeded by preliminary times. Equal ones go by any swim-off between those
  swimmers, and then by how they were seeded in the preliminaries.
- A swim-off with more swimmers than lanes is swum in heats, which are seeded by the same rule as
  the preliminaries, and ranked together by time.
- An alternate is eligible if they finished the preliminaries and haven't scratched. Being
  disqualified in a swim-off, or missing it, loses only that tie: they stay an alternate, behind
  those who finished it.
- The list of alternates refills. When one moves into the final or scratches, the next swimmer joins.
- Swimmers who tie again in a swim-off, or who all fail to finish it, swim off again if a spot still
  hangs on it. A scratch can end that.
- A certification or a scratch is refused if the swim-off that it needs would go over the quota. An
  open swim-off can still be swum again, and its results replaced.
- A swim-off that a scratch makes needless is dropped, with any results that it had.
- A scratch can't be undone, and the entry still counts toward the caps. A result that the swimmer
  already has stands, but can't take them to the final. A referee can still replace that result.
  Clearing it empties their lane for good.
- A result that an older version of the server cleared doesn't close a final or fix a squad's legs.
  One that it saved, and that's cleared now, does.
- Everyone who is level with the last alternate is an alternate too.
- After preliminaries, only finalists score, even if more places have points than there are lanes.
- A tie of more than twelve is refused if any of the places that it covers earns points.
- `legs` has to be sent, even if it's empty. A `PUT` that leaves out `best_time` removes it, so
  after seeding it has to repeat the squad's name and best time.
- Where several refusals fit a squad's `PUT`, `certified` comes first, then `has_result`, then
  `seeded`. They apply even if it would change nothing. A late new squad or withdrawal always gets
  `seeded`.
- A name with a control character gets its 400 after any 403, and ahead of any 409.
- Any write to the squads of an individual event, or to the entries of a relay, gets `wrong_format`.
  Reading them gives an empty list.
- A scratched squad's swimmers can't join another squad of that relay until they're taken out, which
  can't be done once it has had a result with four legs.
- Teams with equal totals share a place.
- The host can't be removed or replaced. A coach or referee who is removed loses access at once, and
  what they entered or certified stays.
- Accounts, meets, teams, swimmers and events can't be renamed or deleted.
