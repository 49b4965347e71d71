// What the claims about a schedule mean, and a lemma for them. These definitions never run, so
// don't write them in terms of the code that they check.
import ./board { Board }
import ./bookings { Booking, hours_for, sent_job }
import ./hours { horizon }
import ./jobs { Job }
import ./lanes { Lane, Slot }
import ./outlook { Outlook }
import ./schedule { Schedule }
import ./sending { is_sendable }

pub spec fn holds_sent_work(lane: Lane, board: Board, now: Moment) -> Bool {
  sent = sent_job(board, lane.team, now) else return true
  lane.slots.has(Slot { job: sent.job, start: 0, end: sent.expected_in(), is_sent: true })
}

pub spec fn is_real(slot: Slot, board: Board) -> Bool {
  is_sendable(board, slot.job)
    and takes(board, slot.job, slot.end - slot.start)
    and (if slot.job is :refuel(_) { slot.end } else { slot.start }) < horizon * 60
}

spec fn takes(board: Board, job: Job, minutes: Int) -> Bool {
  board.site(job.site()) is some(site)
    and hours_for(site, job) is some(hours)
    and minutes == hours * 60
}

pub spec fn has_one_crew_each(lanes: [Lane]) -> Bool {
  every first, lane in lanes {
    every second, other in lanes {
      every slot in lane.slots {
        every twin in other.slots {
          slot.job != twin.job or slot.job is :refuel(_) or (first == second and slot == twin)
        }
      }
    }
  }
}

// Whether every slot stays as it was, and any new one is for this job.
pub spec fn only_adds(job: Job, before: [Lane], after: [Lane]) -> Bool {
  after.size == before.size and every at, lane in before {
    (every slot in lane.slots { after[at].slots.has(slot) })
      and every slot in after[at].slots { slot.job == job or lane.slots.has(slot) }
  }
}

// Whether an outlook counts on exactly the work that's listed.
pub spec fn is_counted_in(schedule: Schedule, outlook: Outlook) -> Bool {
  outlook.agenda.started.is_empty() and every booking: Booking {
    outlook.agenda.booked.has(booking)
      == (lists(schedule.by_hand(), booking)
        or any lane in schedule.lanes { lists(lane.slots, booking) })
  }
}

pub spec fn lists(slots: [Slot], booking: Booking) -> Bool {
  any slot in slots { slot.job == booking.job and slot.end == booking.ends }
}

pub proof fn keeps_listings(job: Job, before: [Lane], after: [Lane]) {
  require only_adds(job, before, after)
  claim every booking: Booking {
    spec was_listed = any lane in before { lists(lane.slots, booking) }
    spec is_listed = any lane in after { lists(lane.slots, booking) }
    is_listed == (was_listed or (booking.job == job and is_listed))
  }
}
