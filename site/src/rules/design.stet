import json { Json }
import ./hall { Hall }
import ./verdict { Limits }

// All that's saved. Text that describes a flawed hall doesn't read as one of these.
pub data Design { hall: Hall, limits: Limits = Limits {} }
pub Design is Json { is_saved = true }
