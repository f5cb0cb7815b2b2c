// Why a request was refused. The client gets "ERR" and the case's name.
pub type Refusal =
  | unknown  // There's no such command, or it has the wrong number of words.
  | bad      // An argument is malformed or out of range.
  | past     // The clock would go back.
