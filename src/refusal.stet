// Why a request was refused. The client gets "ERR", the case's name and the explanation.
pub table Refusal | explanation: Str {
  unknown         | "that isn't a command; reconnect and send HELP"
  too_long        | "that line is too long"
  full            | "the server has no room for another client"
  usage           | "the arguments are wrong; send HELP"
  running         | "the engine is already running"
  not_running     | "the engine isn't running"
  moving          | "the car is moving"
}
