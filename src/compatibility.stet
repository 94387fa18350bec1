// What older journals mean. The hall is rebuilt by making the saved changes again, so each has to
// mean what it did when it was saved, or the marks after it could be refused. These are all the
// ways in which an older one differs from today's, and compatibility.tests has records of each.
//
// - `:set_back` with true is a return that withdraws no advance marks. Today's is `:come_back`.
// - An `:edit_worker` can end a leave, which then raises nobody. Today's is `:end_leave`.
// - A Correction without `keeps_whereabouts` takes a worker out of the hall if it excuses their
//   refusal. That's in `whereabouts.after_correcting`.
// - A Profile and a Job that both lack `folds_i` have to spell a skill in just the same way.
// - Two saved names may differ only in their spacing, or in which i they have. See names.stet.
import ./correction { Correction }
import ./hall { Change }
import ./line { Job }
import ./worker { Profile }

// A saved field's default is the older rule, so whatever a form saves has to come through here.
// Going on leave doesn't, which leaves the member with the rule that they had.
pub fn with_todays_rules(take change: Change) -> Change {
  match change {
    :add_worker(profile, hours) => :add_worker(Profile { ..profile, folds_i: true }, hours)
    :edit_worker(id, profile) => :edit_worker(id, Profile { ..profile, folds_i: true })
    :add_job(job) => :add_job(Job { ..job, folds_i: true })
    :edit_job(id, job) => :edit_job(id, Job { ..job, folds_i: true })
    :correct(fix) => :correct(Correction { ..fix, keeps_whereabouts: true })
    else => change
  }
}

// Whether I, i, İ and ı count as one letter when this worker is matched with this job. If either
// was saved by today's rules, so was every mark that depends on the two as they now are.
pub fn folds_i(profile: Profile, job: Job) -> Bool { profile.folds_i or job.folds_i }
