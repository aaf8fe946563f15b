// Says what adding or merging a stage has dropped, for the toast that offers to undo it.
import ./figures { grams }
import ./formula { Formula }

// Returns none if nothing has gone.
pub fn what_went(before: Formula, after: Formula) -> Text? {
  var gone = List<Text>()
  if before.final_stage() > 0 and before.kept_back > after.kept_back {
    gone.push("{grams(before.kept_back)} g of {before.stages[0].name} is no longer kept back.")
  }

  for stage in before.stages {
    is_kept = after.stages.any(it => it.name == stage.name and it.notes == stage.notes)
    if not is_kept and not stage.notes.is_blank() {
      gone.push("The method for {stage.name} has gone.")
    }
  }

  if gone.is_empty() { return none }
  "{gone.join(" ")} Undo restores {if gone.size == 1 { "it" } else { "both" }}."
}
