# Reviews

## 2027-01-06, at 576c520

**No bug found.**

### What was tried, on the built server

- 496 random meets (1,984 events, in all three formats and 1 to 12 lanes) against a model written
  for this review, with many ties, scratches, cleared results, 929 swim-offs and 19 kills. Heats,
  lanes, finalists, alternates, places, points and totals all agreed.
- README.md's example, odd times, caps, names, ids and cursors, and the quotas on meets, teams,
  swimmers, events and swim-offs.
- No token, an outsider and a rival coach on 26 routes, a removed referee's repeats, and one meet's
  ids in another.
- Repeats, at once and after a kill. Entries and squads racing with a lower cap. Kills while writing.
- 1,000 swimmers who tie three times, 500 scratches, 1,000 swim-offs in a row, and the scores of 20
  timed finals of 1,000. Nothing was slow. A meet with every quota filled at once wasn't tried.
- A second server on the same data, and a journal that's cut in half or has a bit flipped: each
  refuses to start. A linked folder, or a journal replaced by its copy while in use, loses nothing.
  One cut by 3,000 bytes starts without its last six writes, and logs that its end was torn.

### For the owner to decide

Each of these is as README.md or NOTES.md says, but could hurt someone. The worst is first.

1. **Should a referee be able to close a final to scratches when it starts?** It stays open until
   a result is typed in, and opens again if that's cleared. In two lanes, A and B are finalists.
   A's disqualification is recorded and cleared, and A's coach scratches A. B moves from lane 2 to
   lane 1, and certifying waits for alternate C, who never swam. If C is tied with D, the final is
   replaced by a swim-off, and B's time gets 404 `no_such_race` until that's settled.
2. **Should legs be fixed when a relay starts?** They have the same window. With one event per
   swimmer, Ann's squad gets a time, which the referee clears. Her coach swaps her for Eve. The
   squad then gets a time again and scores 9 with Eve listed, and Ann gets 201 in a second event.
3. **Should a slip be correctable?** A relay time of 1.21 is accepted, and wins for good once it's
   certified. A certified preliminary time can't be corrected either (409 `certified`), and a
   swimmer who is scratched by mistake can't be entered again (409 `seeded`).
4. **Should a cap come down below what's entered?** This is the open question in NOTES.md. A team
   with one certified squad and one scratched entry stops `entries_per_team` from ever going to 1.
   The 409 doesn't say who is over, so the host has to search every event to find out.
5. **Should two rare ties be able to hold up an event?** Thirteen who tie for first in a timed final
   get 409 `tie_too_large` until a true result is changed. And 1,000 who tie in the preliminaries
   and a swim-off use up the quota with their second. A further tie then can't be certified, and a
   finalist can't scratch while the alternates are tied (both 409 `conflict`).

### What's called proved

README.md said too much in two places, and now says what the claims do:

- It called it proved that a complete race can always be certified, and an allowed scratch is always
  accepted. The claims are about the race's own checks. The quota can still refuse both, as in 5.
- It called a meet's entries and squads closed to outsiders. The proof doesn't cover who is on which
  team or in which event, since any route could read those ids from the keys and indexes. No route
  was found to show them to an outsider.
