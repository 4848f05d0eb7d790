// What the planner's claims promise of every round, however poor its guesses are.
part of planner

// No setting is paid for twice.
spec fn are_all_new(round: [Setting], ordered: [Setting]) -> Bool {
  every at, setting in round { not ordered.has(setting) and not round[..at].has(setting) }
}

spec fn are_within_reach(brief: Brief, round: [Setting]) -> Bool {
  every setting in round {
    any connection in brief.connections_kbps { setting.kbps <= (connection * 95).ceil_div(100) }
  }
}

// A search doesn't give up on a connection while it could still ask for less, or try to better it.
spec fn may_give_up(brief: Brief, ordered: [Setting], tested: [Point]) -> Bool {
  (ladder.serves_everyone(brief, ladder.pick(brief, tested)) or has_the_least(brief, ordered))
    and has_tried_for_everyone(brief, ordered, tested)
}

spec fn has_the_least(brief: Brief, ordered: [Setting]) -> Bool {
  ordered.has(Setting { picture: brief.pictures[0], kbps: 1 })
}

// Whether enough has been ordered for each connection whose first pick is under the target.
pub spec fn has_tried_for_everyone(brief: Brief, ordered: [Setting], tested: [Point]) -> Bool {
  every connection in brief.connections_kbps {
    if ladder.best_for(brief, ladder.pick(brief, tested), connection) is some(version)
        and version.quality < brief.target_quality {
      has_tried_larger(brief, ordered, connection, version.setting)
        and has_tried_again(brief, ordered, tested, connection, version.setting)
    }
  }
}

// The next picture size up has been ordered within 4% of the rate that the connection calls for.
spec fn has_tried_larger(
  brief: Brief,
  ordered: [Setting],
  connection: Kbps,
  version: Setting,
) -> Bool {
  larger = brief.pictures.first_where(it => it.area() > version.picture.area()) else return true
  any it in ordered {
    it.picture == larger and (it.kbps - (connection * 95).ceil_div(100)).abs() * 100 <= it.kbps * 4
  }
}

// Each abandoned setting has been ordered at a tenth less, if that might better the version.
spec fn has_tried_again(
  brief: Brief,
  ordered: [Setting],
  tested: [Point],
  connection: Kbps,
  version: Setting,
) -> Bool {
  every setting in ordered {
    kbps = (setting.kbps * 9).ceil_div(10)
    if version.kbps < kbps <= min(connection, top_rate(brief))
        and every it in tested { it.setting != setting } {
      ordered.has(Setting { ..setting, kbps })
    }
  }
}

pub proof fn keep_within_adds_no_trial(brief: Brief, known: [Setting], tested: [Point]) {
  claim next_round(brief, known, tested)
    == next_round(Brief { ..brief, keep_within: 0 }, known, tested)
  claim first_round(brief, known, tested)
    == first_round(Brief { ..brief, keep_within: 0 }, known, tested)
}
