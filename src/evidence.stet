// Readings, and which of them still count.
import json { Json }
import ./grid { Cell }
import ./layout { Dbm }
import ./plan { Revision }

// `revision` is that of the layout in which it was measured.
pub data Reading is Json { at: Cell, dbm: Dbm, revision: Revision, recorded_at: Moment }
