// A safe device stays recoverable, for each of the four kinds of write that its cache may hold.
import ../cell { max_settings }
import ../device { Device, Flash, close_slot, commit_slot, page_size }
import ./hardware { may_follow }
import ./safety {
  Goal, is_closing, is_committing, is_journaling, is_recorded, is_recoverable, is_safe, is_storing,
  keeps_promise, others_are_unchanged, page_is_recoverable, page_of,
}

// Neither a flush nor a cut can harm a safe device.
pub proof fn stays_recoverable(goal: Goal, device: Device, now: Flash) {
  require is_safe(goal, device) and may_follow(device.flash, device.cache, now)
  claim keeps_promise(goal, device.flash, now) and others_are_unchanged(goal, device.flash, now)

  prove every other in 0..now.journal.size {
    other == goal.page or now.journal[other] == device.flash.journal[other]
  }

  if is_journaling(goal, device) {
    journaling_is_safe(goal, device, now)
  } else if is_committing(goal, device) {
    committing_is_safe(goal, device, now)
  } else if is_storing(goal, device) {
    storing_is_safe(goal, device, now)
  } else if is_closing(goal, device) {
    closing_is_safe(goal, device, now)
  }
}

// No setting has been touched yet, so it doesn't matter which records survive.
pub proof fn journaling_is_safe(goal: Goal, device: Device, now: Flash) {
  require is_recoverable(goal, device.flash) and is_journaling(goal, device)
  require may_follow(device.flash, device.cache, now)
  claim now.settings == goal.before and page_is_recoverable(goal, now)
  claim same_cell(goal, device.flash, now, commit_slot)
    and same_cell(goal, device.flash, now, close_slot)
}

// Every change is in the journal, so the update can go either way.
pub proof fn committing_is_safe(goal: Goal, device: Device, now: Flash) {
  require is_recoverable(goal, device.flash) and is_committing(goal, device)
  require may_follow(device.flash, device.cache, now)
  claim now.settings == device.flash.settings
  claim every slot in 0..page_size {
    slot == commit_slot or same_cell(goal, device.flash, now, slot)
  }

  claim page_is_recoverable(goal, now)

  prove every slot in 0..page_size {
    slot == commit_slot or same_cell(goal, device.flash, now, slot)
  }

  prove every setting in 0..max_settings {
    is_recorded(page_of(goal, now), setting) == is_recorded(page_of(goal, device.flash), setting)
  }
}

// Each setting that may be damaged has a record to put it right.
pub proof fn storing_is_safe(goal: Goal, device: Device, now: Flash) {
  require is_recoverable(goal, device.flash) and is_storing(goal, device)
  require may_follow(device.flash, device.cache, now)
  claim page_of(goal, now) == page_of(goal, device.flash)
  claim page_is_recoverable(goal, now)
}

// The settings are already right, so the page is no longer needed.
pub proof fn closing_is_safe(goal: Goal, device: Device, now: Flash) {
  require is_recoverable(goal, device.flash) and is_closing(goal, device)
  require may_follow(device.flash, device.cache, now)
  claim now.settings == device.flash.settings
  claim every slot in 0..close_slot { same_cell(goal, device.flash, now, slot) }
  claim page_is_recoverable(goal, now)
}

pub spec fn same_cell(goal: Goal, was: Flash, now: Flash, slot: Int) -> Bool {
  page_of(goal, was).cells.get(slot) == page_of(goal, now).cells.get(slot)
}
