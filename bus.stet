// How the driver reaches a tool's memory. A transfer may take many ticks, so the driver never waits
// for one. It asks its host to start one at a time, and a later tick brings the reply.

pub module

pub type Transfer = read(u8) | write(u8, u8)  // An address, and for a write, the byte.

// `pending` means that no transfer has ended since the last tick. A write that's `written` or
// `failed` has to be over, so that it can't change the memory later.
pub type Reply = pending | read(u8) | written | failed
