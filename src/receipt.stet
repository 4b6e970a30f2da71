// The reply to a write that changes a job.
//
// The store keeps whatever a change returns, to send again if the request is retried. A job is too
// large to keep, and would be out of date by then. So the change returns only a receipt, and the
// job is read afterward.
import json { Json }
import server/http { Created, Reply, Request, Response, SignedIn }
import ./access
import ./job_view
import ./state { database }

data Receipt is Json { id: Text }

pub fn for_job(id: Str) -> Response { Created(Receipt { id }).respond() }

// `saved` is what `database.write` returned, for a change that ended with `for_job`.
pub fn job_as_it_is(caller: SignedIn<Text>, request: Request, saved: Response) -> Response {
  body = saved.bytes()?.utf8() else panic("a receipt is text")
  Receipt { id } = json.try_decode<Receipt>(body) else panic("a change to a job returns a receipt")
  detail = database.read(request, state => {
    job = access.viewer_for(state, caller, id).job
    job_view.detail(id, job, state.ship_of(job))
  })

  reply = Created(detail).respond()
  if saved.is_repeat { reply.as_repeat() } else { reply }
}
