# Reviews

## 2027-01-08, at 2589adf

I found no bug. All of this was tried on the built server, over TCP:

- **Diagnosis.** About 260,000 random trips, with any mix of faults, three settings of the numbers of
  trips, and speeds and revs at the self-tests' edges. No verdict was wrong, nothing unplanted was
  blamed, and no code was lost while its fault was planted. After each trip, the lamp and a scan
  tool agreed with `LIVE` and `CODES`, and `HISTORY` had just the accepted commands. I checked two
  codes' freeze frames by hand.
- **Odd input, on both ports.** Signs, huge and padded numbers, other scripts' digits, control bytes,
  an HTTP request, lines at and past the limits, a line that took 70 s to arrive, and commands that
  were cut short by a closed connection, which did nothing.
- **Several callers.** 30 students sent `WAIT` and then `ANSWER` at once. The history's times added
  up, and one answer was accepted. While one client sent 3,000 of `WAIT 600`, another bay answered
  within 2 ms and kept real time.
- **Size.** 40 bays with full histories, 100 students and 80 scan tools, and several hundred thousand
  commands on one connection, which left the server using under 6 MB. With only 256 file descriptors,
  the text port takes 80 connections.
- **Starting and stopping.** Bad options, ports that overlap, wrong tokens, a paused process, and
  SIGTERM with everyone connected.

### For the owner to decide

These follow the notes or the tickets, so they aren't bugs, but each could hurt a class. Worst first:

1. **Any student can use up another team's one answer.** With `air_leak` planted in bay 2, an
   outsider sends `BAY 2` and `ANSWER lazy_sensor`. The team's `ANSWER air_leak` then gets
   `ERR answered`, and `BAYS` shows `mark=wrong`, with no sign of who answered. Only `RESET` undoes
   it, and that takes the car and its history too. Typing the wrong bay number is enough. Should a bay
   belong to a team, or should the instructor be able to erase just an answer?
2. **The history is weak evidence for marking.** Anyone can enter a bay and read how its team tested
   the car, or add lines, which don't say who sent them. 100 of `RELEASE` push all of the team's
   work out, even from the instructor's `HISTORY`. `ANSWER` isn't listed, so tests that were run after
   a guess look like tests that led to it.
3. **An answer that comes before the planting keeps its mark.** After `RESET all`, a student in bay 3
   sends `ANSWER none`, and the instructor then sends `PLANT air_leak 3`. `BAYS` shows
   `bay=3 faults=air_leak codes=none answer=none mark=right`.
4. **Marks aren't saved.** A restart loses every answer, mark and history, and `RESET all` does so
   without asking. The instructor has to copy `BAYS` first.
5. **A slip on the scan tools' port can erase the codes.** After `04`, a bare Enter clears them again,
   even if a new code has been stored since. So do `040` and `04F`, since an odd last digit is taken
   as a count of replies.
6. **A code can heal with its fault planted.** Confirm P0301, repair it, and pass two trips. On the
   third, send `START`, `WAIT 5`, `PLANT misfire_1`, `WAIT 4` and `STOP`, and the code is healed. The
   owner has already accepted this one.
