# Reviews

## 2027-01-08, at 2589adf

I found no bug. All of this was tried on the built server, over TCP:

- **Diagnosis.** About 260,000 random trips, with any mix of faults, three settings of the numbers of
  trips, and speeds and revs at the self-tests' edges. No verdict was wrong, nothing unplanted was
  blamed, and no code was lost while its fault was planted. After each trip, the lamp and a scan
  tool agreed with `LIVE` and `CODES`, and `HISTORY` had just the accepted commands. I checked two
  codes' freeze frames by hand.
- **Odd input, on both ports.** Signs, huge and padded numbers, other scripts' digits, control bytes,
  an HTTP request, lines at and past the limits, a line that took 70 s to arrive, and commands that
  were cut short by a closed connection, which did nothing.
- **Several callers.** 30 students sent `WAIT` and then `ANSWER` at once. The history's times added
  up, and one answer was accepted. While one client sent 3,000 of `WAIT 600`, another bay answered
  within 2 ms and kept real time.
- **Size.** 40 bays with full histories, 100 students and 80 scan tools, and several hundred thousand
  commands on one connection, which left the server using under 6 MB. With only 256 file descriptors,
  the text port takes 80 connections.
- **Starting and stopping.** Bad options, ports that overlap, wrong tokens, a paused process, and
  SIGTERM with everyone connected.

### For the owner to decide

These follow the notes or the tickets, so they aren't bugs, but each could hurt a class. Worst first:

1. **Any student can use up another team's one answer.** With `air_leak` planted in bay 2, an
   outsider sends `BAY 2` and `ANSWER lazy_sensor`. The team's `ANSWER air_leak` then gets
   `ERR answered`, and `BAYS` shows `mark=wrong`, with no sign of who answered. Only `RESET` undoes
   it, and that takes the car and its history too. Typing the wrong bay number is enough. Should a bay
   belong to a team, or should the instructor be able to erase just an answer?
2. **The history is weak evidence for marking.** Anyone can enter a bay and read how its team tested
   the car, or add lines, which don't say who sent them. 100 of `RELEASE` push all of the team's
   work out, even from the instructor's `HISTORY`. `ANSWER` isn't listed, so tests that were run after
   a guess look like tests that led to it.
3. **An answer that comes before the planting keeps its mark.** After `RESET all`, a student in bay 3
   sends `ANSWER none`, and the instructor then sends `PLANT air_leak 3`. `BAYS` shows
   `bay=3 faults=air_leak codes=none answer=none mark=right`.
4. **Marks aren't saved.** A restart loses every answer, mark and history, and `RESET all` does so
   without asking. The instructor has to copy `BAYS` first.
5. **A slip on the scan tools' port can erase the codes.** After `04`, a bare Enter clears them again,
   even if a new code has been stored since. So do `040` and `04F`, since an odd last digit is taken
   as a count of replies.
6. **A code can heal with its fault planted.** Confirm P0301, repair it, and pass two trips. On the
   third, send `START`, `WAIT 5`, `PLANT misfire_1`, `WAIT 4` and `STOP`, and the code is healed. The
   owner has already accepted this one.

## 2027-01-08, at 1b75113

I found one small bug, looking where the review above didn't.

### Some unknown `AT` commands get `OK`

Start the server with `--stepped` and `--scan-tools`, and send these to the scan tools' port, each
ended by a carriage return. The right answer to all of them is `?`, since NOTES.md says that an
unknown `AT` command gets `?`, as `AT XYZ` does.

| Input | What the program did |
|-|-|
| `AT START`, with the engine off | It answered `OK`, and `010C` still showed 0 rpm |
| `AT STOP`, with the engine running | It answered `OK`, and the engine ran on |
| `ATATSP6`, with the `AT` typed twice | It answered `OK`, but `ATDPN` was still `A3`, and `04` then erased the codes |
| `ATAT1`, a line feed, and `ATSP6` | It answered `OK`, but `ATDPN` was still `A3`. With `ATE0` first instead, it answers `?` |
| `ATSTATUS`, `ATSHOW`, `ATALL`, `ATM10`, `ATPCX` or `ATCAFE` | It answered `OK` |

So someone who types at that port can be told that a command worked, when it did nothing.

### What I tried, and found right

All of this was on the built server, over TCP:

- **Changes in the middle of a trip.** About 109,000 random trips, with planting, repairing, clearing
  from both ports, bursts of actuator tests and revs, and 9,600 stalls. No code was set on a trip
  that never had its fault, none was dropped or healed on one that had it throughout, no snapshot
  changed, and nothing stalled on the road.
- **A scan tool's numbers.** In those trips, I decoded the live values, the readiness bits and about
  200,000 freeze frames, and they agreed with `LIVE`, `TESTS` and `CODES`.
- **Clients that don't read.** Up to 20,000 of `HISTORY`, `HELP`, `BAYS` or an order, sent at once
  and followed by a half-close. Every reply came, and another client wasn't held up.
- **Long use.** Students, a tool and the instructor took turns for 240,000 commands with 40 bays, in
  6 MB. With 40 tools asking flat out for 90 s, the car that I timed kept real time.
- **Tokens** with colons, slashes, other scripts or the look of HTTP, and two instructors.
- **Full ports.** With 256 and 1,024 files and 1 to 40 bays, the text port kept at least half of the
  connections, whichever ports filled first.

### For the owner to decide

These are in addition to the six above. Worst first:

1. **A short token can be guessed in a second, with no trace.** With `INSTRUCTORS=pat:7391`, a script
   on the same machine tried every number from 0000, signed in after 1 s, and read `BAYS`. The server
   warned of the short token as it started, but logged none of the 7,391 wrong tries. By the server
   library's manual, tries from a private network, such as a classroom's, aren't limited either. A
   token made as README.md shows is safe. Should a short one be refused?
2. **The instructor can't sign out without disconnecting.** After signing in at a team's bench, that
   connection keeps `FAULTS`, `BAYS` and `RESET` in every bay, and its plain `HISTORY` shows
   `PLANT air_leak`. `BAY` doesn't show that it's signed in, so the instructor has to remember `QUIT`.
3. **One student can keep the instructor out.** With 1,024 files and 40 bays, one address took all
   384 places on the text port, and a new connection's right token got `ERR full`. Eight connections
   filled a bay's scan port. A silent connection may keep its place for an hour. An instructor who is
   already connected keeps that connection.
