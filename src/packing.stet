// Finds a layout for a whole job.
import ./filling { Choice }
import ./job { Job }
import ./layout { Layout }

pub fn lay_out(job: Job) -> Layout {
  claim result.job == job and result.is_complete()

  choices = list_choices(job)
  var layout = Layout.new(job)
  while not layout.is_complete() { layout.add(filling.fill(job, choices, layout.missing)) }
  layout
}

// The largest parts come first. The order doesn't depend on how the table is arranged, so neither
// does the sheet count.
fn list_choices(job: Job) -> List<Choice> {
  var choices = List<Choice>()
  for row in 0..job.parts.size {
    for shape in job.orientations(row) {
      choices.push(Choice { row, shape, value: F64(shape.area()) })
    }
  }

  choices.sort_by(choice => {
    part = job.parts[choice.row]
    (-choice.shape.area(), -choice.shape.length.units, part.quantity, part.grain.name)
  })

  choices
}
