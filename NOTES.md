# Notes

## Open questions about the spec

- **Is the cap on "entries per team" for the whole meet, or for each event?** Meets use both. Here
  `entries_per_team` covers the whole meet, and the host may add `entries_per_team_per_event`.
- **Who is an "eligible" alternate?** Here it's anyone who finished the preliminaries and hasn't
  scratched. Someone who is disqualified in a swim-off, or misses it, only loses that tie: they
  stay an alternate, behind those who finished it.
- **Does the list of alternates refill?** Here it does. When one moves into the final or scratches,
  the next swimmer joins the list, so no lane stays empty while someone could fill it.
- **Should the fastest swimmers be spread across the heats?** Here they're dealt across all of them.
  Many meets do that only for the last three heats, and group the rest by time.
- **What makes two swimmers the same person?** Here only their id, so a coach who adds someone twice
  doubles that person's cap. Refusing a repeated name would shut out real namesakes, so stopping it
  would take a registration number.
- **May a former coach referee the same meet?** Here the host can remove a coach and appoint them as
  a referee, and they can then certify their old team's results. The meet could refuse that.
- **Should a person have to accept a role?** Here any host can appoint any account by name. So a
  stranger can put meets in someone's list, and by removing them again can make their retries of
  earlier writes get 409 `already_done`. Invitations would stop both.
- **Must the points fall from first place down?** Here any list is taken, even an empty or a rising
  one, and a mistake in it means making a new meet.
- **Who may host?** Here anyone can sign up and do so. The quotas bound each meet, but one account's
  meets can still fill the server, and nothing is deleted. A public server would need approved hosts.

## What must always hold

1. Only my team's coaches enter my swimmers, only referees seed, record and certify, and nobody
   outside the meet can see or change any of it. Another coach can't wipe my result or move my lane,
   except as their swimmer's scratch requires.
2. No swimmer and no team is ever over a cap.
3. Every swimmer in a race has a lane to themselves, and nobody in my heat who is slower than me is
   nearer the center. Seeding leaves no empty lane nearer the center than mine.
4. I'm never left out of the final for someone slower, and a tie for the last spot is settled by a
   swim-off. When a finalist scratches, the first eligible alternate gets the lane. No race waits
   for a swimmer who has scratched.
5. Tied swimmers split the points for the places that they cover, a disqualified swimmer scores
   nothing and holds nobody back, and no point is made up or lost.
6. A certified result never changes, and my team's total is exactly what its certified finals give.

## Other rules

- An event with no entries can't be seeded. One that nobody finishes gets an empty final, which a
  referee certifies to end it.
- Every event has preliminaries, even if all its swimmers would fit in the final.
- Equal best times are seeded in the order that the swimmers were added to the meet.
- A swim-off and a final are seeded by preliminary times. Equal ones go by any swim-off between those
  swimmers, and then by how they were seeded in the preliminaries.
- A swim-off with more swimmers than lanes is swum in heats, which are ranked together by time.
- Swimmers who tie again in a swim-off, or who all fail to finish it, swim off again if a spot still
  hangs on it. A scratch can end that.
- A certification or a scratch is refused if the swim-off that it needs would go over the quota. An
  open swim-off can still be swum again, and its results replaced.
- A swim-off that a scratch makes needless is dropped, with any results that it had.
- A scratch can't be undone, and the entry still counts toward the caps. A result that the swimmer
  already has stands, but can't take them to the final. A referee can still replace that result.
  Clearing it empties their lane for good.
- Everyone who is level with the last alternate is an alternate too.
- Only finalists score, even if the host lists points for more places than there are lanes.
- Teams with equal totals share a place.
- The host can't be removed or replaced. A coach or referee who is removed loses access at once, and
  what they entered or certified stays.
- Accounts, meets, teams, swimmers and events can't be renamed or deleted.
