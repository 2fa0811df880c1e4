// The person's own designs that an example or a file has replaced. Undo brings one back too, but
// only in the same tab, and only until a reload.
import json { Json }
import page
import storage
import ../rules/design { Design }
import ../rules/examples { Example }

pub data Shelved { design: Design, at: Moment }
pub Shelved is Json { is_saved = true }

live shelved = storage.records<Shelved>("earlier designs")

pub live newest_first = @shelved.all.values().sorted_by(it => -it.at.ms())

// An example that's as it came can be opened again, so that's only kept for the sake of its limits.
pub fn set_aside(design: Design, replacement: Design) {
  is_example = Example.all.any(example => example.hall() == design.hall)
  if is_example and design.limits == replacement.limits { return }
  if @newest_first.any(it => it.design == design) { return }
  @shelved.set(page.uuid(), Shelved { design, at: Clock.now() })
}
