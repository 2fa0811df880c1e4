import ./change { Refusal }
import ./halls { box_with, panel_at }
import ./panel { Panel }

fn design() -> Design {
  Design {
    hall: box_with([
      panel_at(:a, (2000, 5000), (5000, 5500)), panel_at(:b, (7000, 6000), (9000, 6200)),
    ]),
  }
}

test "a name reads back as it was entered, and changes nothing else" {
  changed = renamed(design(), :b, "R2")
  name = changed.hall.panels[1].name
  expect "{name}" == "R2"
  expect changed
    == Design { hall: design().hall.with_panel(Panel { ..design().hall.panels[1], name }) }
}

expect renamed(design(), :a, "W".repeat(25)) fails Refusal {
  reason: "A name has at most 24 characters.",
}

test "nothing that's typed breaks a name" (letter: Letter, typed: Text) {
  _ = renamed(design(), letter, typed) catch e {
    expect e.reason == "A name has at most 24 characters."
  }
}
