// Why a request was refused. The coach gets "ERR", the kind's name and the message.

pub type Kind =
  | unknown     // There's no such command.
  | usage       // The line is too long, or its arguments don't fit or are out of range.
  | missing     // There's no such race or rider.
  | exists      // A race already has that name.
  | incomplete  // The team doesn't have four riders yet.
  | distance    // The laps or the turns don't add up to the distance that's left.
  | rotation    // The turns are out of order, or leave fewer than three riders.
  | reserve     // A rider would run out, or have less than was asked for.
  | limit       // A turn is outside its rider's limits.
  | stage       // The command doesn't apply before, during or after a trial.
  | lap         // That isn't the next lap, or one that can be taken back.
  | abandon     // The drop would end the trial, and didn't say abandon.
  | busy        // The race changed under each of FASTEST's or ADOPT's tries.
  | full        // There's no room for another race, rider or connection.
  | down        // The store failed, so the change may or may not have been saved.

pub data Refusal { kind: Kind, message: Text }

pub fn Refusal.new(kind: Kind, take message: Text) -> Refusal { Refusal { kind, message } }

pub fn Refusal.line(self) -> Text { "ERR {@kind.name} {@message}\n" }
