// The design on the page, and what each row hears in it.
import ../rules/examples { Example }
import ../rules/survey { survey }
import ../rules/verdict { Limits }

pub var hall = Example.first_sketch.hall()
pub var limits = Limits {}

pub live rows = survey(@hall, @limits)
