// Joining, logging in and out, and knowing who has sent a request.
import error
import settings
import server/account
import server/auth
import server/http { Anyone, NoLimit, Request, Response, SignedIn }
import server/members
import server/verbs { Verbs }
import ./join_code { JoinCode }
import ./state { database }

pub fn add_routes(edit router: http.Router<Text>) {
  router.write("POST /logout", log_out)

  // These hash a password, so they get a longer time limit.
  router.with(members.slow, group => {
    group.write("POST /join", join)
    group.write("POST /login", log_in)
  })
}

pub fn identify_caller(request: http.SignInRequest) -> auth.SignIn<Text> {
  members.identify_caller(request, database.members())
}

// server/members limits the rate of sign-ups and logins itself.
fn join(_: Anyone<NoLimit>, request: Request) -> Response {
  // The code comes first, so that a stranger can't learn which names are taken. One that can't be
  // read counts as missing.
  sent = account.text_if_sent(request, "code") catch _ { none }
  if not settings.Given<JoinCode>.get().admits(sent) {
    fail error.forbidden("Joining takes the foundry's join code.", code: "bad_join_code")
  }

  members.sign_up_by_name(request, database)
}

fn log_in(_: Anyone<NoLimit>, request: Request) -> Response {
  members.log_in_by_name(request, database)
}

fn log_out(caller: SignedIn<Text>, request: Request) -> Response {
  members.log_out(request, caller, database)
}
