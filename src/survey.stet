// Works out whom a step would disturb, and how.
part proofs/survey

import json { Json }
import ./draft { Draft, is_touched }
import ./names { CarId }
import ./plan { order_after, Plan, rearranged, Step }
import ./spacing {
  Limit, longest_window, older_cars_are_history, replace_car, total_excess, violations,
}
import ./state { Party, State }
import ./stretch

pub data Worsening { limit: Limit, added_violations: Int }
pub Worsening is Json

// What a step would do to one party. Each limit is judged alone, so a gain on one doesn't pay for
// a loss on another.
pub data Impact { party: Text, touches_frozen: Bool, worsened: List<Worsening> }
pub Impact is Json

// Use this and not `==` across writes, since the manager may list the limits in another order.
pub fn Impact.is_same_as(self, other: Impact) -> Bool {
  claim result
    == (Impact { ..self, worsened: other.worsened } == other
      and every one: Worsening { @worsened.has(one) == other.worsened.has(one) })

  @party == other.party
    and @touches_frozen == other.touches_frozen
    and @worsened.all(one => other.worsened.has(one))
    and other.worsened.all(one => @worsened.has(one))
}

// The plant at one moment, laid out so that many steps can be tried on a draft of its plan. A step
// is judged by the net effect: the stored sequence, against the draft once that step is made too.
pub data Survey { draft: Draft, stakes: List<Stake> }

// What one party has to lose.
pub data Stake { party: Text, stretch_length: Int, tracks: List<Track> }

// The sequence as one limit sees it: which cars have its option. `recent` is the end of the line.
pub type Track {
  pub readonly limit: Limit,
  recent: List<Bool>,
  stored: Frozen<Plan<Bool>>,
  drafted: Frozen<Plan<Bool>>,
  pub readonly violations: Int,
  drafted_violations: Int,
}
  claim @violations == total_excess(@limit, @recent + @stored.upcoming, @recent.size)
  claim @drafted_violations == total_excess(@limit, @recent + @drafted.upcoming, @recent.size)

pub fn Survey.new(state: State) -> Survey {
  claim result.mirrors(state) and result.draft.plan == state.plan()

  plan = state.plan()
  recent = state.end_of_line(longest_window)
  columns = limited_options(state, recent + plan.upcoming + plan.held)
  stakes = state.parties.all().to_list().map(((name, party)) => {
    tracks = party.limits.map(limit => {
      has_option = columns.get(limit.option) else panic("each limit's option has a column")
      Track(limit, has_option, recent.size, recent.size + plan.upcoming.size)
    })

    Stake { party: name, stretch_length: stretch.length(state, name, party), tracks }
  })

  Survey { draft: Draft(plan, state.line.size()), stakes }
}

// For each option that has a limit, which of these cars have it. Searching each car's options once
// for each limit would take too long in a large plant.
fn limited_options(state: State, cars: [CarId]) -> Map<Text, List<Bool>> {
  claim every option: Text {
    if result.get(option) is some(column) {
      column == cars.map(car => state.has_option(car, option))
    }
  }

  var columns = Map<Text, List<Bool>>()
  for party in state.parties.all().values() {
    for limit in party.limits { columns[limit.option] = List.filled(cars.size, false) }
  }

  for at, car in cars {
    invariant every option: Text {
      if columns.get(option) is some(column) {
        column.size == cars.size and every i in 0..cars.size {
          column[i] == (i < at and state.has_option(cars[i], option))
        }
      }
    }

    options = state.options_of(car)
    for done, option in options {
      invariant every name: Text {
        if columns.get(name) is some(column) {
          column.size == cars.size and every i in 0..cars.size {
            column[i]
              == if i == at {
                options[..done].any(each => each == name)
              } else {
                i < at and state.has_option(cars[i], name)
              }
          }
        }
      }

      if edit columns.get(option) is some(column) { column[at] = true }
    }
  }

  columns
}

// The same plant, with another draft of its plan.
pub fn Survey.on(self, draft: Draft) -> Survey {
  // A single change has no earlier steps, and so needs no recount.
  if draft.has_plan_of(@draft) { return Survey { draft, stakes: @stakes } }
  stakes =
    @stakes.map(stake => Stake { ..stake, tracks: stake.tracks.map(track => track.on(draft)) })
  Survey { draft, stakes }
}

// Returns an impact for each party whose consent the step needs.
pub fn Survey.impacts(self, step: Step) -> List<Impact> {
  claim every stake in @stakes {
    if stake.is_disturbed(@draft, step) { result.any(impact => impact.party == stake.party) }
  }

  claim every impact in result {
    any stake in @stakes {
      stake.is_disturbed(@draft, step) and stake.is_told(impact, @draft, step)
    }
  }

  first_difference = @draft.after(step).first_difference()
  @stakes
    .map(stake => stake.impact(step, first_difference))
    .filter(impact => impact.touches_frozen or not impact.worsened.is_empty())
}

fn Stake.impact(self, step: Step, first_difference: Size?) -> Impact {
  claim result.party == @party and lists_worsened(result.worsened, @tracks, step)
  claim result.touches_frozen == (first_difference is some(at) and at < @stretch_length)
  claim result.worsened.is_empty() == not @tracks.any(track => track.is_worsened(step))

  worsened = @tracks
    .map(track => Worsening { limit: track.limit, added_violations: track.added_violations(step) })
    .filter(one => one.added_violations > 0)
  touches_frozen = first_difference is some(at) and at < @stretch_length
  Impact { party: @party, touches_frozen, worsened }
}

fn Track.new(limit: Limit, has_option: [Bool], first_upcoming: Size, first_held: Size) -> Track {
  claim result.limit == limit and result.recent == has_option[..first_upcoming]
  claim result.stored.upcoming == has_option[first_upcoming..first_held]
    and result.stored.held == has_option[first_held..]
  claim result.drafted == result.stored

  recent = copy has_option[..first_upcoming]
  stored = Frozen.of(Plan<Bool> {
    upcoming: has_option[first_upcoming..first_held],
    held: has_option[first_held..],
  })

  count = violations(limit, recent + stored.upcoming, recent.size)
  Track { limit, recent, stored, drafted: stored, violations: count, drafted_violations: count }
}

fn Track.on(self, draft: Draft) -> Track {
  drafted = Frozen.of(draft.arranged(@stored.value))
  drafted_violations = violations(@limit, @recent + drafted.upcoming, @recent.size)
  Track { ..self, drafted, drafted_violations }
}

fn Track.added_violations(self, step: Step) -> Int {
  claim result == @rise(step)

  // A preview tries twice as many swaps as other steps, so they don't recount the whole sequence.
  if step is :swap(one, other) {
    var cars = @recent + @drafted.upcoming, added = @drafted_violations - @violations
    added += replace_car(
      @limit,
      edit cars,
      @recent.size,
      @recent.size + one,
      @drafted.upcoming[other],
    )
    added += replace_car(
      @limit,
      edit cars,
      @recent.size,
      @recent.size + other,
      @drafted.upcoming[one],
    )
    return added
  }

  violations(@limit, @recent + rearranged(@drafted.value, step).upcoming, @recent.size)
    - @violations
}

spec fn touches(stretch_length: Int, draft: Draft, step: Step) -> Bool {
  after = order_after(draft.plan.upcoming, draft.plan.held, step)
  is_touched(stretch_length, draft.stored.upcoming, after)
}

spec fn Stake.is_disturbed(self, draft: Draft, step: Step) -> Bool {
  touches(@stretch_length, draft, step) or @tracks.any(track => track.is_worsened(step))
}

spec fn Track.is_worsened(self, step: Step) -> Bool { @rise(step) > 0 }

spec fn Track.rise(self, step: Step) -> Int {
  total_excess(@limit, @recent + order_after(@drafted.upcoming, @drafted.held, step), @recent.size)
    - total_excess(@limit, @recent + @stored.upcoming, @recent.size)
}

spec fn Stake.is_told(self, impact: Impact, draft: Draft, step: Step) -> Bool {
  impact.party == @party
    and impact.touches_frozen == touches(@stretch_length, draft, step)
    and lists_worsened(impact.worsened, @tracks, step)
}

spec fn lists_worsened(listed: [Worsening], tracks: [Track], step: Step) -> Bool {
  (every track in tracks {
    if track.is_worsened(step) { listed.any(one => one.limit == track.limit) }
  })
    and every one in listed {
      any track in tracks {
        track.limit == one.limit
          and one.added_violations == track.rise(step)
          and track.rise(step) > 0
      }
    }
}

// Whether each stored party has a stake, and each of its limits a track of the stored cars.
pub spec fn Survey.mirrors(self, state: State) -> Bool {
  parties = state.parties.entries()
  @draft.stored == state.plan()
    and @draft.on_line == state.line.size()
    and @stakes.size == parties.size
    and every at in 0..parties.size {
      @stakes[at].mirrors(state, @draft, parties[at].0, parties[at].1)
    }
}

spec fn Stake.mirrors(self, state: State, draft: Draft, name: Str, party: Party) -> Bool {
  @party == name
    and @stretch_length == stretch.length(state, name, party)
    and @tracks.size == party.limits.size
    and every at in 0..@tracks.size {
      @tracks[at].limit == party.limits[at] and @tracks[at].mirrors(state, draft)
    }
}

spec fn Track.mirrors(self, state: State, draft: Draft) -> Bool {
  line = launched_with(state, @limit.option)
  min(@limit.in_any - 1, line.size) <= @recent.size <= line.size
    and @recent == line[line.size - @recent.size..]
    and @stored.upcoming == having(state, draft.stored.upcoming, @limit.option)
    and @stored.held == having(state, draft.stored.held, @limit.option)
    and @drafted.upcoming == having(state, draft.plan.upcoming, @limit.option)
    and @drafted.held == having(state, draft.plan.held, @limit.option)
}

// For each car that was ever launched, whether it has the option.
spec fn launched_with(state: State, option: Str) -> [Bool] {
  range_list(0, state.line.size())
    .map(at => state.line.row(at + 1) is some(car) and state.has_option(car, option))
}

spec fn having(state: State, cars: [CarId], option: Str) -> [Bool] {
  cars.map(car => state.has_option(car, option))
}
