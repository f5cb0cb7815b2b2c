// Why a request was refused. The client gets "ERR" and the case's name.
pub type Refusal =
  | unknown   // There's no such command, or it has the wrong number of words.
  | bad       // An argument is malformed or out of range.
  | past      // The clock would go back.
  | unloaded  // No timeline has been loaded.
  | started   // The timeline can't be replaced, because a frame has been sent.
  | taken     // The record already has this very frame: its id, its time and its payload.
  | clash     // The record has a frame with that id, but with another time or payload.
  | order     // The sender named an id that's neither in the record nor next.
  | stale     // The sender named a time that isn't the clock's.
  | full      // The sender has used its quota.
  | range     // The clock would run out before the frame had left.
  | missing   // There's no such frame, or none that had been received.
