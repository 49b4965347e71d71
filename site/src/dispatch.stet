// What a dispatcher does from a card or from the ranking. Each says what difference it made.
import widgets/toasts
import ./rules/jobs { Job }
import ./rules/sites { Site, SiteId, Stage }
import ./rules/teams { Team }
import ./state
import ./words

// `before` is the card that it's dropped in front of.
pub fn move_card(id: SiteId, stage: Stage, before: SiteId? = none) {
  was = copy (state.board.site(id) else return)
  had_signal = state.present.people_at(0)
  state.change((board, now) => {
    board.reorder_site(id, before)
    if stage != was.stage { board.set_stage(id, stage, now) }
  })

  if stage != was.stage {
    announce("{was.name} moved to {stage.label}.", id, had_signal)
  }
}

// Takes a repair one stage on, and marks any other job as done.
pub fn advance(job: Job) {
  id = job.site()
  Site { name, stage, .. } = copy (state.board.site(id) else return)
  had_signal = state.present.people_at(0)
  match job {
    :repair(_) => move_card(id, Stage.all.get(Int(stage) + 1) else return)
    :refuel(_) => {
      state.change((board, now) => board.refuel(id, now))
      announce("{name} has a full tank.", id, had_signal)
    }
    :mend(_, source) => {
      state.change((board, _) => board.mend_link(id, source))
      announce("The link to {name} is fixed.", id, had_signal)
    }
  }
}

pub fn send(team: Team, job: Job) {
  state.change((board, now) => board.send(team.id, job, now)) catch obstacle {
    toasts.show("{team.name} wasn't sent. {words.obstacle(obstacle)}", kind: :error)
    return
  }

  toasts.show("{team.name} is sent: {words.job(state.board, job)}.")
}

pub fn recall(team: Team, job: Job) {
  if state.change((board, now) => board.recall(team.id, job, now)) {
    toasts.show("{team.name} is recalled, and free.")
  } else {
    toasts.show("{team.name} is no longer on that job.", kind: :warning)
  }
}

fn announce(news: Str, site: SiteId, had_signal: Int) {
  gained = state.present.people_at(0) - had_signal
  if gained > 0 {
    toasts.show("{news} Signal is back for {words.people(gained)}.", kind: :success)
  } else if gained < 0 {
    toasts.show("{news} Signal is lost for {words.people(-gained)}.", kind: :warning)
  } else if state.waiting.first_where(entry => entry.site.id == site) is some(entry) {
    toasts.show("{news} It's still dark. {words.needs(state.board, entry)}.", kind: :warning)
  } else {
    toasts.show(news)
  }
}
