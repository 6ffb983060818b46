// What's true of the whole terminal, whichever firmware is running.
import ../device { Device, Flash }
import ../procedure { JournalSize, Order }
import ../script { Script }
import ../terminal { Memory }
import ./erasing { erase_is_on_track, erase_is_quiet, is_quiet, restores_nothing }
import ./recovering { is_idle, recovery_is_on_track, recovery_is_safe }
import ./safety { Goal, is_safe, uses_only }
import ./writing { writer_is_on_track, writer_is_safe }

pub spec fn goal_of(script: Script, journal: JournalSize, update: Size) -> Goal {
  require update < script.updates.size

  Goal {
    page: journal.page_for(update),
    record_count: script.updates[update].changes.size,
    before: script.states[update],
    after: script.states[update + 1],
  }
}

// This holds under the full procedure, once the update has its page.
pub spec fn is_on_track(goal: Goal, memory: Memory, device: Device, order: Order) -> Bool {
  match memory {
    :writing(writer) => writer_is_on_track(goal, writer, device, order)
    :recovering(recovery) => recovery_is_on_track(goal, recovery, device)
  }
}

pub proof fn any_moment_is_safe(goal: Goal, memory: Memory, device: Device, order: Order) {
  claim if is_on_track(goal, memory, device, order) { is_safe(goal, device) }

  if is_on_track(goal, memory, device, order) {
    match memory {
      :writing(writer) => writer_is_safe(goal, writer, device, order)
      :recovering(recovery) => recovery_is_safe(goal, recovery, device)
    }
  }
}

// And this holds until then.
pub spec fn erases_safely(goal: Goal, memory: Memory, device: Device) -> Bool {
  device.flash.settings == goal.before and match memory {
    :writing(writer) => erase_is_on_track(goal, writer, device)
    :recovering(recovery) => restores_nothing(recovery, device)
  }
}

pub proof fn any_erase_is_quiet(goal: Goal, memory: Memory, device: Device) {
  claim if erases_safely(goal, memory, device) { is_quiet(device) }

  // For a recovery, that's part of restoring nothing.
  if erases_safely(goal, memory, device) and memory is :writing(writer) {
    erase_is_quiet(goal, writer, device)
  }
}

// Until there's a cut, a page that another update serves is as that update left it, or will find
// it.
pub spec fn others_are_ready(script: Script, served: [Size], current: Size, flash: Flash) -> Bool {
  served.size == flash.journal.size and every at in 0..served.size {
    (update, page) = (served[at], flash.journal[at])
    (if update > current { page.is_blank() })
      and if update < current and update < script.updates.size {
        page.is_closed() and uses_only(page, script.updates[update].changes.size)
      }
  }
}

// No write is waiting, and recovery can find nothing to do.
pub spec fn is_at_rest(memory: Memory, device: Device) -> Bool {
  memory is :recovering(recovery) and is_idle(recovery, device) and device.cache.is_empty()
}
