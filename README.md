# Teaching Engine Computer

This program lets automotive students practice finding engine faults without a real car. It's a TCP
server that simulates a car and its engine computer. The instructor plants an air leak, a lazy oxygen
sensor or a misfire. The students drive the car, read its live values and fault codes, and switch its
parts on or off to find the cause. Each team can have a *bay* with its own car, and hand in a
diagnosis to be marked.

- A *trip* lasts from starting the engine until it's switched off or stalls.
- A *trim* is the percentage of fuel that the computer adds or takes away to keep the mixture right.
  The short-term trim follows the oxygen sensor, and the long-term trim learns what's always needed.
- A *self-test* is a check that the computer runs on one part of the engine whenever the driving
  conditions allow. One failure stores a fault code, and several failing trips in a row confirm it.

## Running it

Build the server, make a token for an instructor named pat, and start it:

    stet build
    export INSTRUCTORS=pat:$(openssl rand -hex 16)
    echo $INSTRUCTORS
    tmp/main --listen 127.0.0.1:7000 --scan-tools 127.0.0.1:35000 --stepped

The instructor's token is the part after the colon. If any token is under 16 bytes, the server exits
with 2 before it listens. For a classroom, listen on an address that the students can reach. Students
don't sign in, and nothing is encrypted, so keep to a network you trust.

| Option | What it does |
|-|-|
| `--listen HOST:PORT` | Where students and the instructor connect |
| `--scan-tools HOST:PORT` | Where OBD-II scan tools connect, if you want them |
| `--bays N` | How many bays there are, from 1 to 40, each with its own car and clock (1) |
| `--confirm-trips N` | How many failing trips in a row confirm a fault (2) |
| `--heal-trips N` | How many passing trips in a row heal it (3) |
| `--stepped` | Time passes only on `WAIT`, so a lesson repeats exactly. Otherwise it also passes by itself, in every bay |

## A lesson

Start the server as above. Everyone connects with a line-based client, such as `nc 127.0.0.1 7000`.
Each command gets any number of lines and then `OK`, or else `ERR reason: explanation`. In these
examples, you type what follows `>`, and the OKs are left out.

The instructor signs in, with the real token in place of `TOKEN`, and plants a fault:

    > INSTRUCTOR TOKEN
    > PLANT air_leak

On another connection, a student warms the engine, compares two speeds and takes a second trip:

    > START
    > WAIT 180
    > LIVE
    time=180.0s speed=0km/h rpm=800 load=20% coolant=92.0C airflow=2.4g/s oxygen=100mV loop=closed short_trim=+8.5% long_trim=+25.0% fan=off lamp=off actuator=none
    > REV 2500
    > WAIT 30
    > LIVE
    time=210.0s speed=0km/h rpm=2500 load=20% coolant=96.0C airflow=9.2g/s oxygen=550mV loop=closed short_trim=-1.5% long_trim=+8.2% fan=on lamp=off actuator=none
    > STOP
    > START
    > WAIT 30
    > STOP
    > CODES
    P0171 status=confirmed passed_trips=0/3 meaning="mixture too lean"
      first_seen time=144.9s speed=0km/h rpm=800 load=20% coolant=77.9C airflow=2.4g/s oxygen=100mV loop=closed short_trim=+8.0% long_trim=+25.0% fan=off lamp=off actuator=none

The trims add a third more fuel at idle, but much less at 2500 rpm, which is the sign of a leak. The
student hands that in:

    > ANSWER air_leak

The instructor reads the mark and disconnects, and can then stop the server with Ctrl-C:

    > BAYS
    bay=1 faults=air_leak codes=P0171 answer=air_leak mark=right
    > QUIT

## The commands

| Command | What it does |
|-|-|
| `BAY NUMBER`, `BAY` | Move to a bay, or show which one you're in, as `bay=3/12` or `bay=none/12` |
| `START`, `STOP` | Start the engine and switch it off. A trip lasts from one to the other, or to a stall |
| `DRIVE 0..180` | Speed up or brake to this many km/h, at 10 km/h a second, and hold it |
| `REV 0..6000` | Hold this many rpm while parked, or idle with 0 |
| `WAIT 1..600` | Skip ahead this many seconds, for everyone in the bay |
| `LIVE` | Show the live values |
| `TESTS` | Show each self-test's last result, and whether it's running, waiting, paused or suspended |
| `CODES` | List the codes, each with a snapshot of when it was first seen |
| `CLEAR` | Erase the codes, the self-tests' results and the fuel trims |
| `ACTUATE NAME` | For ten seconds, force on the `fan` or the `lamp`, `enrich` the mixture, or cut the `fuel_pump` or `injector_1` to `injector_4`. The cuts could stall the engine |
| `RELEASE` | End an actuator test early |
| `HISTORY` | List the commands that have acted on the bay's car, oldest first |
| `ANSWER FAULT...`, `ANSWER none` | Hand in the bay's diagnosis, once |
| `INSTRUCTOR TOKEN` | Sign this connection in |
| `PLANT FAULT`, `REPAIR FAULT`, `FAULTS` | For the instructor: `air_leak`, `lazy_sensor`, or `misfire_1` to `misfire_4` |
| `REOPEN` | For the instructor: erase the bay's answer and mark, if it has any, so that it can answer once more |
| `RESET` | For the instructor: give the bay a new car, and erase its answer |
| `BAYS` | For the instructor: list every bay's faults, codes, answer and mark |
| `HELP`, `QUIT` | List the commands, or disconnect |

## A class

To give three teams a car each, set `INSTRUCTORS` as above and start the server like this:

    tmp/main --listen 127.0.0.1:7000 --scan-tools 127.0.0.1:35000 --stepped --bays 3

A connection begins in no bay, and a command about a car gets `ERR no_bay` until it has chosen one.
Several connections can share a bay.

`PLANT`, `REPAIR`, `REOPEN` and `RESET` may end with bay numbers, or with `all`, and then act on just
those bays. So the instructor signs in and sets the faults:

    > INSTRUCTOR TOKEN
    > PLANT misfire_3 all
    > REPAIR misfire_3 1
    > PLANT air_leak 2

The team in bay 2 finds the misfire, and misses the leak behind it:

    > BAY 2
    > START
    > WAIT 30
    > ANSWER misfire_3

The team in bay 3 sends the same after `BAY 3`. Both get just `OK`, and a second answer would get
`ERR answered`. Only the instructor sees the marks, beside the pending and confirmed codes:

    > BAYS
    bay=1 faults=none codes=none
    bay=2 faults=air_leak,misfire_3 codes=P0303 answer=misfire_3 mark=wrong
    bay=3 faults=misfire_3 codes=P0303 answer=misfire_3 mark=right

An answer is right if it names exactly the faults that are planted at that moment, in any order. It
keeps its mark, so the instructor can send `REPAIR misfire_3 3` and let that team watch its car heal.
`RESET all` then gives every team a new car and another answer.

If an answer was sent to the wrong bay, or before the faults were planted, `REOPEN 2` erases bay 2's
answer and mark. The team keeps its car as it was, and can answer once more.

## Limits to know before a class

- Answers, marks and histories aren't saved. Copy what you need from `BAYS` and `HISTORY` before you
  stop the server or send `RESET`.
- An instructor stays signed in until the connection closes, so send `QUIT` before you leave a bench.
- A mistyped command word disconnects. The car is kept, but you have to choose the bay again, and an
  instructor has to sign in again.
- Anyone may enter any bay, use up its one answer or read its history. Anyone may also push lines out
  of that history by sending 100 commands, including an `ANSWER` line. No line says who sent it.
- One machine can take all of a port's connections, so connect before the students do. A connection
  is closed after an hour of silence.

## A car's history

Anyone in a bay can send `HISTORY`, to see the accepted commands that have acted on its car, from any
connection. Each has the car's clock from just before it acted:

    > HISTORY
    time=0.0s START
    time=0.0s ACTUATE fuel_pump
    time=0.0s WAIT 5
    time=5.0s CLEAR
    time=5.0s CLEAR by=scan_tool

A command is listed in one spelling however it was typed, and even if it made no difference. Commands
that only read aren't listed, and nor are `BAY`, signing in, stalls or time that passes by itself.
Only the latest 100 lines are shown, after a line such as `earlier=7` if any are left out.
`CLEAR` leaves the history, and `RESET` empties it.

A signed-in instructor also sees each accepted `PLANT`, `REPAIR`, `ANSWER` and `REOPEN`, and they
count toward the instructor's 100 lines and `earlier`. An answer shows each fault once, in the order
of `FAULTS`, or `none`:

    time=0.0s PLANT air_leak
    time=30.0s ANSWER air_leak misfire_3
    time=30.0s REOPEN

Students see none of those, and their `earlier` doesn't count them.

## The self-tests

| Test | Code | It needs | It fails on | It's suspended by |
|-|-|-|-|-|
| `misfire_1` to `misfire_4` | P0301 to P0304 | 5 s with the engine running and the car not slowing | over 10% of beats missed | |
| `oxygen_sensor` | P0133 | 20 s at a steady 50 to 100 km/h, at 70 C or more | a signal that moves under 300 mV/s | a misfire code |
| `fuel_system` | P0171 | 20 s parked below 1000 rpm, at 70 C or more | trims that add 21% or more | a misfire code or P0133 |

The first failure stores a *pending* code. A trip *qualifies* for a test if the test finished on it
and isn't suspended when it ends. Enough failing trips in a row make the code *confirmed*, which
lights the lamp, and enough passing ones then make it *healed*. Other trips are left out of the count.

## Scan tools

The second port acts as an ELM327 Wi-Fi adapter on an ISO 9141-2 car. It answers OBD-II services 01
(live values and readiness), 02 (snapshots), 03 (confirmed codes), 04 (clear) and 07 (pending codes).
Driving and actuator tests need the first port. It hasn't been tried with a commercial tool.

A blank line repeats the last command. But after a request to clear, which is `04` alone or with a
count digit as in `041`, it gets `?` and changes nothing.

Each bay has its own port for scan tools: bay 1 has the one in `--scan-tools`, bay 2 the next, and so
on. With port 0, each takes any free port. The server prints them as it starts, as in
`listening for scan tools in bay 3 on 127.0.0.1:35002`. It exits with 2 if one would be past 65535,
and with 1 if one can't be opened.

If every request gets `UNABLE TO CONNECT`, the tool is set to another bus, such as CAN. A tool chooses
its bus with `ATSP` or `ATTP`, where a bus is one character, 1 to 9 or A to C:

| After `ATSP` or `ATTP` | The setting | `ATDPN` | `ATDP` |
|-|-|-|-|
| `0` or `00`, or `A` before or after `0` or a bus | automatic | `A3` | `AUTO, ISO 9141-2` |
| `3` | this car's bus | `3` | `ISO 9141-2` |
| any other bus alone, such as `6` | another bus | `6` | `PROTOCOL 6` |

Anything else gets `?` and leaves the setting as it was. Each connection has its own setting, which
begins as automatic, and `ATZ`, `ATWS` and `ATD` put it back to that.

The settings that make no difference here get `OK` in just these forms, with case and spaces ignored:

- `ATST` and one or two hex digits
- `ATSH` and three, six or eight hex digits
- `ATAT0`, `ATAT1`, `ATAT2`, `ATM0`, `ATM1`, `ATCAF0`, `ATCAF1`, `ATPC` and `ATAL`

Any other line that begins like one of them, such as `AT START`, gets `?` and changes no setting.

## What's proved and what's only tested

A proof covers every input, and a test covers those that it tries. Each proved rule is proved of the
code that carries it out. The way there and back is only tested: reading a line, signing in, passing
the command to the right rule and bay, and wording the reply. No proof says how long a reply takes.

### Codes follow the set numbers of trips

It's proved that a fault is confirmed exactly when the set number of qualifying trips in a row have
failed, and healed exactly when the set number have passed. Nothing changes those numbers. `STOP` or
a stall counts one trip, and no verdict or unfinished run carries into the next. `WAIT` does just
what that much time would. A trip confirms, heals and drops nothing until it ends, or if it doesn't
qualify. A code that was never confirmed is dropped by a qualifying trip that passes, and only
clearing erases any other. A code's snapshot stays the reading on which its test first failed.

The lamp is only tested, and so is that a snapshot matches what `LIVE` showed.

### The computer finds the planted fault

It's proved that a self-test runs exactly while the sensors show its conditions, no code suspends it,
and no actuator test but the fan or the lamp is under way. It has a verdict only after an unbroken
run, and fails exactly on the scores in the table. Every finished misfire or sensor run has a verdict.

It's only tested that every mix of faults is found, that nothing else is blamed, and that no code
heals on a trip that had its fault throughout. The engine, its sensors, the trims, the scores and
which fuel runs have a verdict are only tested too.

### Clearing never repairs a fault

It's proved that clearing, from either port, erases every code, marks every self-test as not yet run
and repairs nothing. A scan tool clears only by a line that itself is `04`, with at most one more
character besides blanks, and none of its other requests changes the car. While it's set to another
bus, it neither reads nor changes the car.

What each `AT` command sets, and what a blank or garbled line gets, is only tested.

### The engine never stalls on the road

This is proved. So is that an actuator test is refused exactly when it cuts the pump or an injector
while the car is moving or about to, and that a command which the car refuses changes nothing.

### Only the instructor sets and knows the faults

It's proved that only the instructor can plant or repair a fault, reopen a bay or replace a car. Two
cars whose sensors and computers agree give the same replies to `LIVE`, `TESTS`, `CODES` and a scan
tool. Until time passes, planting a fault doesn't change how the car refuses the next command.

It's only tested that no other reply gives away the faults, the answer or the mark, and that a token
of under 16 bytes stops the server.

### Each team keeps its own car and mark

It's proved that a student or a scan tool changes no other bay, and that an order changes none but
those that it names, or else the instructor's own. A bay accepts an answer exactly if it has none,
and marks it right exactly if it names just the faults that are planted then. Both stay until
`REOPEN` or `RESET` erases them. `ANSWER` and `REOPEN` leave the car alone, and `RESET` gives a new one.

It's only tested which bay a connection is in and is shown, that an order reaches every bay that it
names, what `BAYS` shows, which refusal wins, and that one tool's settings affect nobody else.

### The history shows what was done

It's proved that each accepted command on the car, and each `ANSWER` and `REOPEN`, adds one line with
the clock from just before. A command that the car refuses adds none, nor does a second answer, and
`RESET` empties the history. The latest 100 lines are kept in order, with an exact count of the rest.
A student's lines and count have no trace of `PLANT`, `REPAIR`, `ANSWER` or `REOPEN`.

It's only tested that nothing else is listed, that asking changes nothing, and that commands which
are sent at once are listed in the order in which they acted.

### The server starts and stops as described

The options, each bay's port, following real time and shutting down are only tested.
