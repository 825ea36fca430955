# Notes

## Open questions
None.

## Rules that must always hold
The rules about a car hold in every bay.

1. A fault is confirmed only after the set number of qualifying trips in a row have failed its
   self-test, and healed only after the set number in a row have passed it.
2. Clearing codes marks every self-test as not yet run, and never repairs the fault.
3. An actuator test that could stall the engine is refused while the car moves, so the engine never
   stalls on the road.
4. A self-test runs only under its driving conditions, and never on the word of a suspect sensor.
5. A code's snapshot shows the moment that it was first seen, however often it's seen again.
6. The computer finds the fault that was planted, and blames nothing else. A self-test never passes
   on a trip that had its fault planted throughout, so such a trip never drops or heals the code.
7. Only the instructor can plant a fault or repair one, and only the instructor's `RESET` replaces a
   car.
8. Only the instructor is told which faults are planted, which were handed in, or the mark. Nothing
   that a student is told reveals them, except through the car's sensors. So a student's `HISTORY`
   has no trace of `PLANT`, `REPAIR`, `ANSWER` or `REOPEN`, even in `earlier`.
9. The server never listens with an instructor's token of under 16 bytes, and its error shows no
   token.
10. Nothing done to one bay, from either port, changes another bay's car or answer, or what its
    students and tools are told. Even within a bay, one tool's setting never changes what another
    tool or a student is told.
11. A bay answers once. The answer is right if it names exactly the faults planted at that moment,
    and it and its mark then stay until the instructor's `REOPEN` or `RESET` of that bay. `REOPEN`
    changes no car.
12. A history's lines are in the order in which the commands acted on the car, even when several
    connections send at once. A refused command is never listed, and asking for the history changes
    nothing.
13. A scan tool that's set to another bus reads nothing from the car and changes nothing in it.
14. A scan tool erases codes only by a line that itself asks for that.

## Other rules

### Driving and actuator tests
- The computer answers whether or not the engine is running.
- The car counts as moving from the moment it's told to drive off until it has come to rest. `STOP`
  and `REV` are refused while it's moving.
- The car can't drive off while the pump or an injector is cut.
- Three seconds without the pump stall the engine, and so does cutting an injector while another
  cylinder misfires.
- A new actuator test replaces the one under way. Any but the fan and the lamp pauses the self-tests
  and the fuel correction.
- The mixture is corrected once the coolant reaches 40 C, by up to 25% in each trim. The long-term
  trim is learned separately for idle and for load.

### Self-tests
- A self-test repeats for as long as its conditions hold, and starts again if they're interrupted.
- A run's score is its average in whole units, with any fraction dropped, so trims of 20.9% score 20
  and pass.
- The fuel test passes only if, after the run's first second, trims within its limit turned the
  mixture from lean to rich. A run with a low score that never did has no verdict, and starts again.
- A pending or confirmed code suspends the tests that depend on it, even after the repair, until
  it's dropped, healed or cleared.

### Trips and codes
- One failure makes a trip a failing one, even if the test passes later in it. Trips are counted
  when they end, so the lamp comes on or goes out then.
- One passing trip drops a pending code and its snapshot. If that code had healed before, it goes
  back to being healed.
- A code may heal on a trip during which its fault was planted again, if the test passes on that
  trip and doesn't fail before the end, since the computer knows only what its sensors tell it.
- A healed code stays in `CODES`, with its first snapshot, until it's cleared. If the fault returns,
  the code is pending again and needs the full number of trips.
- Codes outlive the engine being switched off, and can be cleared at any time. The trip that's under
  way then counts only what comes after.

### Bays, faults and answers
- Each start of the server is a new lesson, with cold and healthy cars and no codes.
- Several faults can be planted at once. Planting one twice, or repairing one that isn't there,
  doesn't change the car.
- `RESET` works even while the car moves, and starts the bay's clock again from 0. Students and scan
  tools stay connected, with their settings.

### Histories
- `PLANT`, `REPAIR` and `REOPEN` are listed once in each bay that they act on, without the bay
  numbers or `all`. `REOPEN` is listed even in a bay that had no answer.
- A scan tool's `04` is listed only if it reaches the car, so not while the tool is on another bus.

### Commands and tokens
- The text port ignores blank lines. Commands and names can be in either case.
- Where several refusals apply, the first of `usage`, `forbidden`, `no_bay` and the rest wins. A
  number that isn't a bay is `usage`, and a refused command changes nothing in any bay.
- `ANSWER none none` is accepted, and `RESET all all` and `REOPEN all all` get `ERR usage`.
- A token is the rest of its line, and has to match exactly, including any spaces inside it. Its
  size is its bytes in UTF-8, once any JSON escapes have been read.

### Scan tools
- The scan tools' port ignores spaces, tabs, line feeds and NULs, and no other byte. An unknown
  `AT`, `ST` or `VT` command, a lone digit or a line of DELs gets `?` and keeps the connection.
- A blank line after a reset of the adapter gets `?`. That holds however often it's sent, as it does
  after a request to clear.
- The count after a request, as in `041`, is any one hex digit, so `040` and `04F` also ask to clear.
- Scan tools don't see healed codes.
- A scan tool gets one freeze frame for each pending or confirmed code, with the oldest as frame 0.
  A request with no frame number, such as `020C`, gets `NO DATA`.

### Connections
- However many bays there are, their scan tools' ports share about half of the connections that the
  machine has room for, and the text port keeps the rest.
- A connection is closed after a line that isn't a command, a wrong token, an hour of silence, or a
  line of over 1,024 bytes (256 from a scan tool).
- On either port, a shutdown waits a few seconds for a request that has begun, and not at all for a
  client that has sent only ignored bytes since its last answer.
