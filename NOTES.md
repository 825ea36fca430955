# Notes

## Open questions
- **Which diagnostic tools do the students have?** The spec doesn't name a protocol, so there are
  two: lines of text, which can do everything, and an ELM327 adapter for ordinary OBD-II scan tools,
  which can read values and read and clear codes.
- **Is there one car, or one for each student?** The spec says "the simulated car", so a server has
  one, which everyone shares. For several benches, run several servers.
- **Do stored codes outlive the server?** Here they outlive the engine being switched off, but not
  the process. Each start of the server is a new lesson, with a cold and healthy car.
- **What is "the set number" of trips?** It's set when the server starts. Unless it's given, two
  trips confirm a fault and three heal it, as in most real cars.

## Rules that must always hold
1. A fault is confirmed only after the set number of qualifying trips in a row have failed its
   self-test, and healed only after the set number in a row have passed it.
2. Clearing codes marks every self-test as not yet run, and never repairs the fault.
3. An actuator test that could stall the engine is refused while the car moves, so the engine never
   stalls on the road.
4. A self-test runs only under its driving conditions, and never on the word of a suspect sensor.
5. A code's snapshot shows the moment that it was first seen, however often it's seen again.
6. Only the instructor can plant a fault, repair one, or ask which are planted.
7. The computer finds the fault that was planted, and blames nothing else.
