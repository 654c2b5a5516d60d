// Limits how much work a call takes. A test counts CPU time in steps, so these repeat exactly.

import tasks

import ../instead { Part, Problem, Progress, Rulebook }
import ./helpers { blow, done, on }

fn within_cpu(
  limit: Duration,
  work: concurrent fn() -> Progress<Text, Text> fails Problem,
) -> Progress<Text, Text> {
  tasks.isolated(limits: tasks.Limits { cpu: :total(limit) }, work)
}

// A book in which a blow to the army becomes a blow to each of its units.
fn blast_on(units: Size) -> Rulebook<Text, Text> {
  var book = Rulebook<Text, Text> {}
  book.add("blast", on("army", :replace(List.filled_by(units, n => Part { target: "unit {n}" }))))
  book
}

test "a blast on 120 units that each have their own armor is quick to choose through" {
  var book = blast_on(120)
  for n in 0..120 { book.add("armor {n}", on("unit {n}", :alter(:minus(1)))) }

  var progress = book.preview(blow("army", 5))
  while progress is :paused(pause) {
    progress = within_cpu(25ms, () => book.preview_choice(pause, pause.options[0]))
  }

  expect done(progress).events == List.filled_by(120, n => blow("unit {n}", 4))
}
