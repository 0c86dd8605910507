# Notes

## Open questions about the spec

- **Is the cap on "entries per team" for the whole meet, or for each event?** Meets use both. Here
  `entries_per_team` covers the whole meet, and the host may add `entries_per_team_per_event`.
- **Who is an "eligible" alternate?** Here it's anyone who finished the preliminaries and hasn't
  scratched. Someone who is disqualified in a swim-off, or misses it, only loses that tie: they
  stay an alternate, behind those who finished it.
- **Does the list of alternates refill?** Here it does. When one moves into the final or scratches,
  the next swimmer joins the list, so no lane stays empty while someone could fill it.

## What must always hold

1. Only my team's coaches enter my swimmers, only referees seed, record and certify, and nobody
   outside the meet can see or change any of it.
2. No swimmer and no team is ever over a cap.
3. Every swimmer in a race has a lane to themselves, and nobody in my heat who is slower than me is
   nearer the center.
4. I'm never left out of the final for someone slower, and a tie for the last spot is settled by a
   swim-off. When a finalist scratches, the first eligible alternate gets the lane.
5. Tied swimmers split the points for the places that they cover, a disqualified swimmer scores
   nothing and holds nobody back, and no point is made up or lost.
6. A certified result never changes, and my team's total is exactly what its certified finals give.
