// The notice beside the list of keys, which says why the latest key was refused. It has a place of
// its own because the line under the window is the bet's.
import extra/term_ui as ui
import extra/tui { Run, Style }
import ./app { App, Refusal }

// Each of these fits beside a match's dabs in 52 columns.
table words(refusal: Refusal) -> Str {
  :bet_is_on         => "A bet's a bet."
  :no_drop(:for_you) => "No drop clings near the top."
  :no_drop(:for_her) => "No drop for your sister."
  :no_dabs           => "No dabs left."
  :no_stroke         => "Nothing to take back."
  :no_tree           => "No drop has finished yet."
}

// A notice stays until the next key, but two of them go as soon as they stop being true.
fn is_outdated(refusal: Refusal, app: App) -> Bool {
  match refusal {
    :bet_is_on => not app.has_bet_on()
    :no_tree => not app.finishers.kept.is_empty()
    :no_drop(_) | :no_dabs | :no_stroke => false
  }
}

pub fn text(app: App) -> Run? {
  refusal = try app.refusal
  if is_outdated(refusal, app) { return none }
  Run { text: words(refusal), style: Style { bold: true } }
}

pub fn clear_at_next_key(edit app: App) {
  ui.intercept_keys(_ => {
    app.forget_refusal()
    false  // The key still does its own job.
  })
}
