// Why a request was refused. The client gets "ERR" and the case's name, and nothing has changed.
// README.md explains each one to users.
pub type Refusal =
  | unknown     // There's no such command.
  | bad         // An argument is missing, extra or malformed, or a name mixes alphabets.
  | exists      // A folder already has that id.
  | denied      // The client hasn't signed in, or the command isn't for its role.
  | busy        // The station is already connected, or the address has tried too many tokens.
  | missing     // There's no such folder, name or genus.
  | cycle       // The synonym or the move would make a chain, or the moves, loop.
  | moved       // The name can't be accepted, because its genus is moved.
  | unsent      // The folder wasn't handed to this station.
  | reported    // The folder has already been reported with the other outcome.
  | taken       // The folder can't be removed, because it has been handed out.
  | crowded     // An accepted name would have too many synonyms or folders.
  | undamaged   // The folder can't be repaired, because its status isn't `damaged`.
  | unfinished  // The client closed its sending side in the middle of the line.
