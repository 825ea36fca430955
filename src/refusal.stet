// Why a request was refused. The client gets "ERR", the case's name and the explanation.
//
// An unknown command disconnects, since the client may be speaking another protocol, whose later
// lines mustn't run as commands.
pub table Refusal | disconnects: Bool | explanation: Str {
  unknown         | true              | "that isn't a command; reconnect and send HELP"
  too_long        | true              | "that line is too long"
  full            | true              | "the server has no room for another client"
  wrong_token     | true              | "that isn't an instructor's token"
  try_later       | true              | "there have been too many wrong tokens"
  usage           | false             | "the arguments are wrong; send HELP"
  forbidden       | false             | "only the instructor may do that"
  no_bay          | false             | "this connection isn't in a bay; send BAY and a number"
  answered        | false             | "this bay has already handed in its answer"
  running         | false             | "the engine is already running"
  not_running     | false             | "the engine isn't running"
  moving          | false             | "the car is moving"
  actuating       | false             | "a test that could stall the engine is under way; send RELEASE"
}
