// All that the planner has entered, which is what gets saved and undone.
import json { Json }
import ./rig { Rig }

pub data Job is Json { rig: Rig }
