// What can go wrong with a job after its workers have been sent.
import ./terms { JobId, WorkerId }

pub type Setback = no_show(worker: WorkerId, job: JobId)

// What a setback made of an acceptance.
pub type Sequel = nothing | no_show
