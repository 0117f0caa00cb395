// Why a request was refused. The client gets "ERR" and the case's name.
pub type Refusal =
  | unknown        // There's no such command.
  | usage          // An argument is missing, extra, malformed or out of range.
  | forbidden      // The request isn't this person's to make.
  | no_person      // The people file has no such name.
  | no_horse       // No such horse boards here.
  | no_delegation  // There's no such delegation, or it's not this person's business.
  | no_call        // There's no such call, or this person isn't on it and may not join it now.
  | no_authority   // No chain of delegations lets this person decide that.
  | stale          // That amount isn't the call's present estimate.
  | dates          // The delegation would end before it starts, or before today.
  | spent          // The delegation has already spent more than that limit.
  | exists         // A horse with that name boards here already.
  | full           // A quota is used up.
