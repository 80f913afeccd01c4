// How one proposal compares with another. A claim can't make calls that edit, so each of these
// functions makes them, and is proved always to return true. The program never calls them.
part of app

// In a sketch with no cuts, `S` makes just the cuts that `s` makes.
pub fn both_keys_agree_without_cuts(app: App) -> Bool {
  require app.sketch.cuts.is_empty()

  claim result

  var replacing = copy app, keeping = copy app
  replacing.propose_cuts(keeps_cuts: false)
  keeping.propose_cuts(keeps_cuts: true)
  keeping.sketch.cuts == replacing.sketch.cuts
}

// `S` straight after `s` or `S` adds nothing. The exception is an `s` that gave up, since that
// leaves the trial cuts, which `S` may then add to.
pub fn a_second_proposal_adds_nothing(app: App, keeps_cuts: Bool) -> Bool {
  claim result

  var first = copy app
  first.propose_cuts(keeps_cuts)
  var second = copy first
  second.propose_cuts(keeps_cuts: true)
  proof proposal.a_proposal_is_complete(
    app.sketch.wood,
    app.sketch.given_cuts(keeps_cuts),
    app.sketch.zones(),
    app.sketch.settings,
    first.sketch.cuts,
    second.sketch.cuts,
  )
  second.sketch.cuts == first.sketch.cuts or (not keeps_cuts and first.notice == no_cuts_will_do)
}
