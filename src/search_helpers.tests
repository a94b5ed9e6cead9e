// What the tests of the search need in order to run one for themselves.
import ./instance { Instance }
import ./replay { Replay }
import ./search { Survey }
import ./settlements

// A search can only rely on the settlements that will stand whatever else is performed.
pub fn cautious(instance: Instance) -> Instance {
  Instance { ..instance, settled: settlements.lasting(instance) }
}

// A survey that has every route followed, and its legs kept.
pub fn thorough_survey(replay: Replay) -> Survey {
  survey = Survey(replay)
  Survey { ..survey, may_rewind: true, leads_back: survey.leads_back.map(_ => true) }
}
