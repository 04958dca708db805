// Proves that a producer who asks about a job learns nothing of other producers' jobs. Nothing
// calls this code.
import error
import ./access { Reader, Role }
import ./routes
import ./state { State }
import ./views { JobView }

type Answer = shown(JobView) | refused(error.Error)

fn answer(state: State, reader: Reader, id: Str) -> Answer {
  :shown(routes.job_for(state, reader, id) catch refusal { return :refused(refusal) })
}

// Whichever id is asked for, the answer is the same as if someone else's job had never been there.
pub fn hides_others_jobs(
  edit state: State,
  reader: Reader,
  asked_id: Str,
  id: Str,
) -> ProofOnly<Bool> fails nothing {
  claim result

  job = state.jobs.get(id) else return proof_only(true)
  if reader.caller.role != Int(Role.producer) or job.producer == reader.caller.id {
    return proof_only(true)
  }

  before = answer(state, reader, asked_id)
  state.jobs.remove(id)
  state.payloads.remove(id)
  after = answer(state, reader, asked_id)
  proof_only(identical(before, after))
}
