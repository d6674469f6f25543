// What the drill and a controller say to each other, one line of JSON at a time. The drill sends a
// Setup and then Requests, and the controller sends an Answer to each Request.
import json { Json }
import time
import ./network { Position }

// What goes wrong when a switch is commanded. Unless it's stuck, the switch does move.
pub type Trouble = stuck | late | silent | crash

pub data Setup { switches: List<OwnedSwitch>, lateness: time.Milliseconds }
pub data OwnedSwitch { name: Text, position: Position, trouble: Trouble? }
pub data Request { switch: Text, to: Position }

// The command failed if `position` isn't the one that was asked for.
pub data Answer { switch: Text, position: Position }

pub Setup is Json
pub Request is Json
pub Answer is Json

pub fn line<T: Json>(message: T) -> Text { "{json.encode(message)}\n" }
