// A member of the hall.
import ./card { Card }
import ./terms { Label }

// What the dispatcher may change about a worker at any time.
pub data Profile { name: Label, skills: List<Label> = [], is_on_leave: Bool = false }

pub data Worker { profile: Profile, card: Card }
