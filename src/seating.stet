// Who can have a seat, and how a person comes to lose one.
import ./bot { Skill }

pub type Occupant = person(id: Int) | server(Skill)

pub type Departure = left | out_of_time
