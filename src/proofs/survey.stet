// What a survey's impacts mean for the stored plant.
part of survey

// Going by the stored parties, the stored cars and the whole line, those who are asked are exactly
// those whom the step disturbs, and each is shown the truth. `Survey.new` claims what this
// requires, and `another_draft_is_mirrored` carries that over to a batch's earlier changes.
pub proof fn impacts_are_true(survey: Survey, state: State, step: Step) {
  require survey.mirrors(state)
  claim if survey.impacts(step) returns impacts {
    every name: Text {
      if state.parties.row(name) is some(party)
          and is_disturbed(name, party, state, survey.draft, step) {
        impacts.any(impact => impact.party == name)
      }
    }
  }

  claim if survey.impacts(step) returns impacts {
    every impact in impacts {
      state.parties.row(impact.party) is some(party)
        and is_disturbed(impact.party, party, state, survey.draft, step)
        and is_true(impact, party, state, survey.draft, step)
    }
  }

  parties = state.parties.entries()
  prove every at in 0..parties.size {
    sees_the_truth(survey.stakes[at], parties[at].1, state, survey.draft, step)
  } by {
    stake_sees_the_truth(survey.stakes[at], parties[at].0, parties[at].1, state, survey.draft, step)
  }
}

pub proof fn another_draft_is_mirrored(survey: Survey, state: State, draft: Draft) {
  require survey.mirrors(state),
    draft.stored == survey.draft.stored,
    draft.on_line == survey.draft.on_line
  claim if survey.on(draft) returns midway {
    midway.mirrors(state) and identical(midway.draft, draft)
  }
}

spec fn is_disturbed(name: Str, party: Party, state: State, draft: Draft, step: Step) -> Bool {
  touches(stretch.length(state, name, party), draft, step)
    or party.limits.any(limit => true_rise(limit, state, draft, step) > 0)
}

// It lists each of the party's limits that gets worse, and no other, with the violations added.
spec fn is_true(impact: Impact, party: Party, state: State, draft: Draft, step: Step) -> Bool {
  impact.touches_frozen == touches(stretch.length(state, impact.party, party), draft, step)
    and (every limit in party.limits {
      if true_rise(limit, state, draft, step) > 0 { impact.worsened.any(one => one.limit == limit) }
    })
    and every one in impact.worsened {
      party.limits.has(one.limit)
        and one.added_violations > 0
        and one.added_violations == true_rise(one.limit, state, draft, step)
    }
}

// How many violations the step adds, with every car that was ever launched in view.
spec fn true_rise(limit: Limit, state: State, draft: Draft, step: Step) -> Int {
  line = launched_with(state, limit.option)
  after = order_after(draft.plan.upcoming, draft.plan.held, step)
  total_excess(limit, line + having(state, after, limit.option), line.size)
    - total_excess(limit, line + having(state, draft.stored.upcoming, limit.option), line.size)
}

spec fn sees_the_truth(stake: Stake, party: Party, state: State, draft: Draft, step: Step) -> Bool {
  stake.is_disturbed(draft, step) == is_disturbed(stake.party, party, state, draft, step)
    and every impact: Impact {
      if stake.is_told(impact, draft, step) { is_true(impact, party, state, draft, step) }
    }
}

proof fn stake_sees_the_truth(
  stake: Stake,
  name: Str,
  party: Party,
  state: State,
  draft: Draft,
  step: Step,
) {
  require stake.mirrors(state, draft, name, party)
  claim sees_the_truth(stake, party, state, draft, step)

  prove every at in 0..stake.tracks.size {
    stake.tracks[at].rise(step) == true_rise(party.limits[at], state, draft, step)
  } by {
    track_sees_true_rise(stake.tracks[at], state, draft, step)
  }
}

proof fn track_sees_true_rise(track: Track, state: State, draft: Draft, step: Step) {
  require track.mirrors(state, draft)
  claim track.rise(step) == true_rise(track.limit, state, draft, step)

  line = launched_with(state, track.limit.option)
  older = line[..line.size - track.recent.size]
  after = order_after(track.drafted.upcoming, track.drafted.held, step)
  prove after
    == having(state, order_after(draft.plan.upcoming, draft.plan.held, step), track.limit.option)

  if older.size > 0 {
    older_cars_are_history(track.limit, older, track.recent + after, track.recent.size)
    older_cars_are_history(
      track.limit,
      older,
      track.recent + track.stored.upcoming,
      track.recent.size,
    )
  }
}

pub proof fn swap_is_symmetric(survey: Survey, one: Size, other: Size) {
  claim if survey.impacts(:swap(one, other)) returns forward
      and survey.impacts(:swap(other, one)) returns backward {
    forward == backward
  }

  if not survey.draft.allows(:swap(one, other)) { return }
  unfold Survey.impacts
  first = survey.draft.after(:swap(one, other)).first_difference()
  prove every stake in survey.stakes {
    if stake.impact(:swap(one, other), first) returns forward
        and stake.impact(:swap(other, one), first) returns backward {
      forward == backward
    }
  } by {
    stake_is_symmetric(stake, one, other, first)
  }
}

proof fn stake_is_symmetric(stake: Stake, one: Size, other: Size, first: Size?) {
  claim if stake.impact(:swap(one, other), first) returns forward
      and stake.impact(:swap(other, one), first) returns backward {
    forward == backward
  }

  unfold Stake.impact
  prove every track in stake.tracks {
    track.rise(:swap(one, other)) == track.rise(:swap(other, one))
  }
}
