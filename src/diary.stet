// What a sheet knows about time, if its history is dated.
import ./calendar { Day }

// A line of a history that's about time, and not about the proposal.
pub type Notice = date(Day)

pub type Diary {
  pub readonly today: Day,
  pub readonly last_action: Day,  // Of the last stamp, objection or version that was accepted.
}

pub fn Diary.new(today: Day) -> Diary { Diary { today, last_action: today } }

pub fn Diary.take_notice(edit self, notice: Notice) {
  match notice {
    :date(day) => @today = day
  }
}

pub fn Diary.record_action(edit self) { @last_action = @today }
