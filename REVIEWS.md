# Reviews

## 2027-01-06, second review, at 0462cf0

### Bug: someone who signs up with an email address can never be a coach or a referee

**Input,** with `call`, `$host`, `$meet` and `$team` from README.md's example:

```sh
curl -s 127.0.0.1:8080/join --json '{"name": "ravi@example.com", "password": "a long password"}'
curl -s 127.0.0.1:8080/join --json '{"name": "cleo@example.com", "password": "a long password"}'
call $host POST $meet/referees '{"name": "ravi@example.com"}'
call $host POST $team/coaches '{"name": "cleo@example.com"}'
```

**The right answer** is 201 for both appointments, since both accounts were made. NOTES.md says
that "the host can appoint any account by its name".

**What it did.** Both sign-ups get 200 and a token. Both appointments get 422 `no_such_member`,
"Nobody has signed up with that name." Yet such an account can log in and host its own meet, and
signing up again gets 409 `taken`. No route cures it, so they need another account, and no reply
says so. `Coach@Otters`, `coach @ otters` and `coach@` fail in the same way, but `@cleo` works.

### What else was tried, on the built server, with no bug found

- Some twenty odd account names, a logout across a kill, a coach who moves to another team, and
  bodies with a repeated field, a byte order mark, trailing text or deep nesting.
- One idempotency key with another body, path or caller, and repeats of the largest squad's reply.
  Paging through 1,000 meets while leaving the last one on each page.
- 400 rounds of three callers at once: certifying against a correction and a clearing, and two
  scratches against a final's first result. Each ended as some order of the three would.
- A meet with 500 teams of 1,000 swimmers, and 500 seeded events of 1,000. It takes 490 MB, restarts
  in 4 s and lowers its caps in 3 s. Then 112 of its timed finals were swum through 38 kills. No
  result was lost, and the totals matched a separate sum and took 0.05 s. It had no relays.
- Writes that fail at a limit on file size. They get 507, save nothing, and work once it's lifted.
- 300 events at every stage, saved by the first version (4c01b5c). Each reads the same and finishes.

Listening on anything but loopback still wasn't tried, nor was a session's expiry.

### For the owner to decide

Each of these follows from NOTES.md, but could hurt someone. The first review's five still stand.

1. **Should a role need its holder's consent?** A stranger added a coach to 999 meets, which put her
   real one on page 20 of her list. Adding and removing her also spoils her repeats in other meets.
   A repeated new squad then gets 409 `already_done` without its id, though it isn't entered twice.
2. **Should a former coach referee their old team?** A coach entered Ann, was removed and was made a
   referee. She then seeded the event, recorded Ann's time and certified it.
3. **Should the host be able to remove a swimmer who was added twice?** With one event per swimmer,
   Ann's second entry gets 409, but a second "Ann" on her team gets 201. Neither can be deleted.

## 2027-01-06, at 576c520

**No bug found.**

### What was tried, on the built server

- 496 random meets (1,984 events, in all three formats and 1 to 12 lanes) against a model written
  for this review, with many ties, scratches, cleared results, 929 swim-offs and 19 kills. Heats,
  lanes, finalists, alternates, places, points and totals all agreed.
- README.md's example, odd times, caps, names, ids and cursors, and the quotas on meets, teams,
  swimmers, events and swim-offs.
- No token, an outsider and a rival coach on 26 routes, a removed referee's repeats, and one meet's
  ids in another.
- Repeats, at once and after a kill. Entries and squads racing with a lower cap. Kills while writing.
- 1,000 swimmers who tie three times, 500 scratches, 1,000 swim-offs in a row, and the scores of 20
  timed finals of 1,000. Nothing was slow. A meet with every quota filled at once wasn't tried.
- A second server on the same data, and a journal that's cut in half or has a bit flipped: each
  refuses to start. A linked folder, or a journal replaced by its copy while in use, loses nothing.
  One cut by 3,000 bytes starts without its last six writes, and logs that its end was torn.

### For the owner to decide

Each of these is as README.md or NOTES.md says, but could hurt someone. The worst is first.

1. **Should a referee be able to close a final to scratches when it starts?** It stays open until
   a result is typed in, and opens again if that's cleared. In two lanes, A and B are finalists.
   A's disqualification is recorded and cleared, and A's coach scratches A. B moves from lane 2 to
   lane 1, and certifying waits for alternate C, who never swam. If C is tied with D, the final is
   replaced by a swim-off, and B's time gets 404 `no_such_race` until that's settled.
2. **Should legs be fixed when a relay starts?** They have the same window. With one event per
   swimmer, Ann's squad gets a time, which the referee clears. Her coach swaps her for Eve. The
   squad then gets a time again and scores 9 with Eve listed, and Ann gets 201 in a second event.
3. **Should a slip be correctable?** A relay time of 1.21 is accepted, and wins for good once it's
   certified. A certified preliminary time can't be corrected either (409 `certified`), and a
   swimmer who is scratched by mistake can't be entered again (409 `seeded`).
4. **Should a cap come down below what's entered?** This is the open question in NOTES.md. A team
   with one certified squad and one scratched entry stops `entries_per_team` from ever going to 1.
   The 409 doesn't say who is over, so the host has to search every event to find out.
5. **Should two rare ties be able to hold up an event?** Thirteen who tie for first in a timed final
   get 409 `tie_too_large` until a true result is changed. And 1,000 who tie in the preliminaries
   and a swim-off use up the quota with their second. A further tie then can't be certified, and a
   finalist can't scratch while the alternates are tied (both 409 `conflict`).

### What's called proved

README.md said too much in two places, and now says what the claims do:

- It called it proved that a complete race can always be certified, and an allowed scratch is always
  accepted. The claims are about the race's own checks. The quota can still refuse both, as in 5.
- It called a meet's entries and squads closed to outsiders. The proof doesn't cover who is on which
  team or in which event, since any route could read those ids from the keys and indexes. No route
  was found to show them to an outsider.
