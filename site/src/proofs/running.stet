// What's true of the whole terminal, whichever firmware is running.
import ../device { Device }
import ../procedure { Order }
import ../script { Script }
import ../terminal { Memory }
import ./recovering { is_idle, recovery_is_on_track, recovery_is_safe }
import ./safety { Goal, is_safe }
import ./writing { writer_is_on_track, writer_is_safe }

pub spec fn goal_of(script: Script, update: Size) -> Goal {
  require update < script.updates.size

  Goal { page: update, before: script.states[update], after: script.states[update + 1] }
}

// This holds under the full procedure.
pub spec fn is_on_track(goal: Goal, memory: Memory, device: Device, order: Order) -> Bool {
  match memory {
    :writing(writer) => writer_is_on_track(goal, writer, device, order)
    :recovering(recovery) => recovery_is_on_track(goal, recovery, device)
  }
}

pub proof fn any_moment_is_safe(goal: Goal, memory: Memory, device: Device, order: Order) {
  claim if is_on_track(goal, memory, device, order) { is_safe(goal, device) }

  if is_on_track(goal, memory, device, order) {
    match memory {
      :writing(writer) => writer_is_safe(goal, writer, device, order)
      :recovering(recovery) => recovery_is_safe(goal, recovery, device)
    }
  }
}

// No write is waiting, and recovery can find nothing to do.
pub spec fn is_at_rest(memory: Memory, device: Device) -> Bool {
  memory is :recovering(recovery) and is_idle(recovery, device) and device.cache.is_empty()
}
