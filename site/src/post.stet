// Sends one thing to an export of src/arrivals.stet, as a plain request. Through `Server`, each try
// that a weak signal cut short would leave a notice that her change wasn't saved, though it's safe
// on the phone and goes again.
import calls { RefusalBody }
import json
import page
import web
import ../../src/arrivals { SentPhoto, SentReport }
import ./signal

// After `later` it may or may not have been saved, and another try may work.
pub type Answer = taken(result: Text) | refused(reason: Text) | later

pub fn report(sent: SentReport) -> Answer {
  await send("/_calls/arrivals/report", :json(json.fill(`{"sent": ?}`, sent)), 20s)
}

// A large one may take many minutes, so it has only the usual limit on silence.
pub fn photo(sent: SentPhoto, file: File) -> Answer {
  arguments = json.fill(`{"sent": ?, "file": 1}`, sent)
  form = Files.multipart([("arguments", arguments)], [("file", file)])
  await send("/_calls/arrivals/photo", :file(form), none)
}

// `stays` means that what she discarded had arrived, and the server won't take it back.
pub type DiscardAnswer = gone | stays | later

pub fn discard(id: Str) -> DiscardAnswer {
  DiscardAnswer(await send("/_calls/arrivals/discard", :json(json.fill(`{"id": ?}`, id)), 20s))
}

fn DiscardAnswer.new(answer: Answer) -> DiscardAnswer {
  match answer {
    :taken(result) if json.try_decode<Bool>(result) == true => :gone
    :taken(_) | :refused(_) => :stays
    :later => :later
  }
}

fn send(url: Url, body: web.Body, timeout: Duration?) -> Answer {
  key = page.uuid()
  request = web.Request {
    method: "POST",
    headers: [("idempotency-key", key)],
    body,
    timeout,
    abort_ok: true,
  }

  :response(reply) = await web.send(url, request) else {
    signal.lose()
    return :later
  }

  // The screen's queries then find that the session has ended, and it asks her to sign in.
  if reply.status == 401 { Server.refresh() }
  answer_in(reply.status, reply.header("content-type") else "", reply.lossy_text())
}

// Only the server's own words count, and not those of a proxy or a network's sign-in page. But a
// photo that's too large for a proxy would hold up the rest for ever.
fn answer_in(status: u16, content_type: Str, body: Str) -> Answer {
  if status == 413 { return :refused("It's too large for the server.") }
  if not content_type.starts_with("application/json") { return :later }
  if status == 200 { return :taken(body) }
  refusal = json.try_decode<RefusalBody>(body) else return :later
  if refusal.kind is "invalid" | "not_found" | "forbidden" {
    :refused(refusal.message)
  } else {
    :later
  }
}

test "nothing but the server's own answer settles what was sent" {
  expect answer_in(200, "application/json", "null") == :taken("null")
  expect answer_in(404, "application/json", `{"kind":"not_found","message":"Gone."}`)
    == :refused("Gone.")
  expect answer_in(each(200, 403, 404), "text/html", "<h1>Buy more data</h1>") == :later
  expect answer_in(413, "text/html", "") is :refused(_)
  expect answer_in(503, "application/json", `{"kind":"unreachable","message":"Busy."}`) == :later
  expect answer_in(401, "application/json", `{"kind":"signed_out","message":"Sign in."}`) == :later
}

test "what she discarded is gone only if the server says so" {
  expect DiscardAnswer(:taken("true")) == :gone and DiscardAnswer(:later) == :later
  expect DiscardAnswer(each(Answer.taken("false"), :taken("null"), :refused("No."))) == :stays
}
