// Why a request was rejected. The client gets "ERR" and the case's name.
pub type Rejection =
  | unknown     // There's no such command.
  | args        // An argument is missing, repeated or not one that the command takes.
  | bad         // An argument is malformed or out of range.
  | missing     // There's no such study.
  | exists      // A study with another plan has that name.
  | busy        // This connection already has a batch.
  | unissued    // The study hasn't got as far as that batch.
  | impossible  // No losses could have that total and that sum of squares.
  | running     // The study has no estimate yet.
  | ended       // The study has ended, so its precision can't change.
  | full        // The server has no room for another study.
