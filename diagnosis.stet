// Why a tool was refused, or stopped.

pub module

import ./tool { Unreadable }
import ./units { Direction, DiskIndex }

pub type Diagnosis =
  | memory(MemoryFault)
  | description(Unreadable)
  | used_up
  | disk(DiskIndex, DiskFault)

Diagnosis is Shown {
  fn text(self) -> Text {
    match self {
      :memory(fault) => "the tool's memory {fault}"
      :description(:unknown_format) => "the tool's memory is blank, or in an unknown format"
      :description(:bad_checksum) => "the tool's description is damaged"
      :description(:bad_setting(setting)) => "the tool's description has unusable {setting.name}"
      :used_up => "the tool has no uses left"
      :disk(index, fault) => "disk {index}: {fault}"
    }
  }
}

pub type DiskFault =
  | not_caught
  | only_friction
  | holds_only(Direction)
  // Its travel is too short, or it has no room to pay its cable out. A sensor that reads far too
  // low hides the back stop, and gets this too.
  | jammed
  | cable_loose
  | stays_loaded
  | tension_lost
  | too_tight
  // Its cable has too much friction, or its torque sensor is faulty: the driver can't tell which. A
  // disk with too little slack to gauge its cable in can get this too.
  | cable_drags
  | too_stretchy
  | too_stiff
  | overloaded
  | motor_stalled

DiskFault is Shown {
  fn text(self) -> Text {
    match self {
      :not_caught => "its peg never caught"
      :only_friction => "it met friction, which didn't push back as a stop or a cable does"
      :holds_only(direction) => "it only holds when turned {direction.name}, so its peg is slipping"
      :jammed => "it stops short of its travel"
      :cable_loose => "it turns too far, so its cable is broken or loose"
      :stays_loaded => "its torque doesn't fall as its cable is paid out"
      :tension_lost => "its cable lost tension, so it has broken or the peg has come out"
      :too_tight => "its cable is too tight, so it has shifted since it was measured"
      :cable_drags => "its cable has too much friction, or its torque sensor is faulty"
      :too_stretchy => "its cable stretches too much, and may be frayed"
      :too_stiff => "its cable stretches too little, and may be snagged"
      :overloaded => "its torque is over the tool's limit"
      :motor_stalled => "its motor isn't following its target"
    }
  }
}

pub type MemoryFault = silent | unsteady | ignores_writes

MemoryFault is Shown {
  fn text(self) -> Text {
    match self {
      :silent => "doesn't answer"
      :unsteady => "reads differently each time, so its contacts may be dirty"
      :ignores_writes => "doesn't keep what is written to it"
    }
  }
}
