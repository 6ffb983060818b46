// A terminal that works through a script, and whose plug can be pulled at any moment.
import ./device { Device, Fate }
import ./procedure { Procedure }
import ./recovery { Recovery }
import ./script { Script }
import ./writer { Writer }

// What's running, with all that it has in RAM.
pub type Memory = writing(Writer) | recovering(Recovery)

pub type Terminal {
  pub readonly script: Script,
  pub readonly procedure: Procedure,
  pub readonly device: Device,
  pub readonly memory: Memory,
  // The host keeps these two, so they outlast a cut. They're the position of the latest update that
  // it offered, and how many it has been told are saved.
  pub readonly current: Size,
  pub readonly acknowledged: Size,
}

pub fn Terminal.new(script: Script, procedure: Procedure) -> Terminal {
  device = Device(script.states[0], script.updates.size)
  Terminal { script, procedure, device, memory: :writing(Writer {}), current: 0, acknowledged: 0 }
}

// Takes the next step, of the script or of a recovery, if there is one.
pub fn Terminal.step(edit self) {
  match edit @memory {
    :writing(writer) => {
      if writer.next is some(:acknowledge) { @acknowledged = @current + 1 }
      writer.step(edit @device, @script.updates[@current], @current, @procedure)
      if writer.next is none and @current + 1 < @script.updates.size {
        @current += 1
        writer = Writer {}
      }
    }
    :recovering(recovery) => recovery.step(edit @device, @procedure)
  }
}

// `fates` says what becomes of each write that's waiting in the cache.
pub fn Terminal.pull_plug(edit self, fates: [Fate]) {
  @device.lose_power(fates)
  @memory = :recovering(Recovery {})
}

pub fn Terminal.has_next_step(self) -> Bool {
  match @memory {
    :writing(writer) => writer.next is not none
    :recovering(recovery) => recovery.next is not none
  }
}

pub fn Terminal.is_recovered(self) -> Bool {
  @memory is :recovering(recovery) and recovery.next is none
}
