// Picking the two nights on a calendar: first tonight, and then the night last worked.
import time { Date }
import ./comparison { Shifts }
import ./nights

pub type Step = tonight | last_worked

// `cursor` is the date that's being picked. It goes into `shifts` when it's confirmed.
pub type Picker { pub readonly step: Step, pub readonly shifts: Shifts, pub readonly cursor: Date }
  // The night last worked can't be picked from after tonight.
  claim @step is :tonight or @cursor <= @shifts.tonight
  // Moving the cursor doesn't disturb a night that has been picked.
  claim every method except [confirm] { @step == old @step and @shifts == old @shifts }

pub fn Picker.new(step: Step, shifts: Shifts) -> Picker {
  Picker {
    step,
    shifts,
    cursor: if step is :tonight { shifts.tonight } else { shifts.last_worked },
  }
}

// Both moves do nothing at the ends of the calendar.
pub fn Picker.move_days(edit self, days: Int) {
  if @cursor.plus_days(days) is some(date) { @move_to(date) }
}

pub fn Picker.move_months(edit self, months: Int) {
  if @cursor.plus_months(months) is some(date) { @move_to(date) }
}

fn Picker.move_to(edit self, date: Date) {
  @cursor = if @step is :last_worked { min(date, @shifts.tonight) } else { date }
}

// Goes on to the next step, or returns the nights if both have been picked.
pub fn Picker.confirm(edit self) -> Shifts? {
  // The date under the cursor is the one that's picked.
  claim if old @step is :tonight {
    result is none and @step is :last_worked and @shifts.tonight == old @cursor
  } else {
    result is some(picked)
      and picked.tonight == old @shifts.tonight
      and picked.last_worked == old @cursor
  }

  if @step is :last_worked {
    return Shifts { last_worked: @cursor, tonight: @shifts.tonight }
  }

  last_worked = min(@shifts.last_worked, nights.night_before(@cursor))
  self = Picker.new(:last_worked, Shifts { last_worked, tonight: @cursor })
  none
}
