// Works out whom a step would disturb, and how.
import json { Json }
import ./names { CarId }
import ./plan { Plan, rearranged, Step }
import ./spacing { Limit, longest_window, total_excess, violations }
import ./state { State }

pub data Worsening { limit: Limit, added_violations: Int }
pub Worsening is Json

// What a step would do to one party. Each limit is judged alone, so a gain on one doesn't pay for
// a loss on another.
pub data Impact { party: Text, touches_frozen: Bool, worsened: List<Worsening> }
pub Impact is Json

// The plant at one moment, laid out so that many steps can be tried against it.
pub data Survey { plan: Plan<CarId>, on_line: Size, stakes: List<Stake> }

// What one party has to lose.
pub data Stake { party: Text, frozen_cars: Int, tracks: List<Track> }

// The sequence as one limit sees it: which cars have its option. `recent` is the end of the line.
pub type Track {
  pub readonly limit: Limit,
  recent: List<Bool>,
  plan: Plan<Bool>,
  pub readonly violations: Int,
}
  claim @violations == total_excess(@limit, @recent + @plan.upcoming, @recent.size)

pub fn Survey.new(state: State) -> Survey {
  (plan, on_line) = (state.plan(), state.line.size())
  recent = state.line.all().after(on_line - longest_window).values()
  columns = state.limited_options(recent + plan.upcoming + plan.held)
  stakes = state.parties.all().to_list().map(((name, party)) => {
    tracks = party.limits.map(limit => {
      has_option = columns.get(limit.option) else panic("each limit's option has a column")
      Track(limit, has_option, recent.size, recent.size + plan.upcoming.size)
    })

    Stake { party: name, frozen_cars: party.frozen_cars, tracks }
  })

  Survey { plan, on_line, stakes }
}

// Returns an impact for each party whose consent the step needs.
pub fn Survey.impacts(self, step: Step) -> List<Impact> {
  claim every stake in @stakes {
    if stake.is_disturbed(step) { result.any(impact => impact.party == stake.party) }
  }

  claim every impact in result {
    any stake in @stakes { stake.party == impact.party and stake.is_disturbed(step) }
  }

  @stakes
    .map(stake => stake.impact(step))
    .filter(impact => impact.touches_frozen or not impact.worsened.is_empty())
}

fn Stake.impact(self, step: Step) -> Impact {
  claim result.party == @party and result.touches_frozen == (step.undisturbed() < @frozen_cars)
  claim result.worsened.is_empty() == not @tracks.any(track => track.is_worsened(step))

  var worsened = List<Worsening>()
  for track in @tracks {
    added_violations = track.added_violations(step)
    if added_violations > 0 {
      worsened.push(Worsening { limit: track.limit, added_violations })
    }
  }

  Impact { party: @party, touches_frozen: step.undisturbed() < @frozen_cars, worsened }
}

fn Track.new(limit: Limit, has_option: [Bool], first_upcoming: Size, first_held: Size) -> Track {
  recent = copy has_option[..first_upcoming]
  plan = Plan<Bool> {
    upcoming: has_option[first_upcoming..first_held],
    held: has_option[first_held..],
  }

  Track { limit, recent, plan, violations: violations(limit, recent + plan.upcoming, recent.size) }
}

fn Track.added_violations(self, step: Step) -> Int {
  claim (result > 0) == @is_worsened(step)

  violations(@limit, @recent + rearranged(@plan, step).upcoming, @recent.size) - @violations
}

spec fn Stake.is_disturbed(self, step: Step) -> Bool {
  step.undisturbed() < @frozen_cars or @tracks.any(track => track.is_worsened(step))
}

spec fn Track.is_worsened(self, step: Step) -> Bool {
  @plan.allows(step)
    and total_excess(@limit, @recent + rearranged(@plan, step).upcoming, @recent.size)
      > total_excess(@limit, @recent + @plan.upcoming, @recent.size)
}
