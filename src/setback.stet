// What can go wrong with a job after its workers have been sent.
import ./terms { Figure, JobId, Label, WorkerId }

// Everyone who was sent to the job is charged the show-up hours for it.
pub data Cancellation { job: JobId, show_up: Figure, reason: Label }

pub type Setback = no_show(worker: WorkerId, job: JobId) | cancellation(Cancellation)

// What a setback made of an acceptance. The hours that a cancellation replaced are kept for an
// undo.
pub type Sequel = nothing | no_show | stood_down(hours_before: Figure)
