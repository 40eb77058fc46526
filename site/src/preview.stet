// The rig as it is in the middle of a drag. It's shown, but isn't part of the job, and isn't saved.
// drag.stet moves it, and desk.stet drops it whenever the job changes.
import ./rig { Rig }

pub var tried: Rig? = none

pub fn show(take moved: Rig) { @tried = moved }

pub fn drop() { @tried = none }
