// The text that the command prints for each round.
import ./graph { Scores }

// Lists the `top` highest scores. Ties go to vacancies, and then to the lower number.
pub fn score_lines(scores: Scores, top: Size) -> Text {
  ranked = scores.entry_list().sorted_by(entry => match entry.key {
    :vacancy(id) => (-entry.value, 0, id)
    :seeker(id) => (-entry.value, 1, id)
  })

  var text = ""
  for entry in ranked.first_items(top) { text.add("  {entry.key.label()} {entry.value}\n") }
  text
}
