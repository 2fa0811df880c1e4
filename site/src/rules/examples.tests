import ./halls { rows_of }
import ./verdict { Limits }

fn verdicts(example: Example) -> Text {
  rows_of(example.hall(), Limits {}).map(row => row.verdict.kind().name[..1]).join("")
}

test "each example shows what its title says" {
  expect verdicts(:first_sketch) == "nnhheeeehhhhhhhh"
  expect verdicts(:finished) == "hhhhhhhhhhhhhhhh"
  expect verdicts(:vault).has('e') and not verdicts(:vault).has('h')
  expect Example.bare.hall().panels.is_empty()
}
