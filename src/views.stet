// What operators are shown of a title.
import error
import json { Json }
import ./brief { Brief }
import ./search { Search }
import ./state { State }

type Stage = trialing

data Trials { budget: Int, ordered: Int, reported: Int }

pub data TitleView is Json { id: Text, status: Stage, brief: Brief, trials: Trials }

pub fn title(state: State, id: Str) -> TitleView {
  search = error.found(state.titles.get(id))
  TitleView { id, status: :trialing, brief: search.brief, trials: trials(search) }
}

fn trials(search: Search) -> Trials {
  Trials {
    budget: search.brief.trial_budget,
    ordered: search.trials_ordered(),
    reported: search.candidates.sum(it => it.reports.count(report => report is not none)),
  }
}
