// Shares out the probes of one step. The lid isn't watched while they run.
//
// A round's step begins with one probe on the setting in use. It then either surveys and tunes, or
// runs a batch of a bowl check. It never does both: the survey waits while a check is busy, and a
// round that tunes goes on to read, so its batch comes in the later step that collects the read.

pub const per_step = 14

const first_probe = 1
const for_survey = 1

pub const for_tuning = per_step - first_probe - for_survey
pub const for_bowl_check = per_step - first_probe
