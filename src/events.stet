// What happens in a run, as an operator would want to hear of it.
import ./drain { Setback }
import ./machine { MachineId }
import ./messages { Message }
import ./planner { Evacuation }

pub type Event =
  | arrived(Text)
  | placed(Text, MachineId)
  | tried_again(Text, MachineId)  // Since this machine didn't answer.
  | drain_began(Evacuation)
  | moved(Text, MachineId)
  | backed_out(MachineId, Setback)
  | released(MachineId)
  | rented(MachineId, Text)  // For this job.
  | ready(MachineId)

// A node does nothing outside itself but add to one of these.
pub data Outbox { messages: List<Message> = [], events: List<Event> = [] }
