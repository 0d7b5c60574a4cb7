// Helpers for the scripts that try the built server.
import exec
import json { Json }
import settings
import web

data Session is Json { token: Text }
pub data Added is Json { id: Text, key: Text }

// Starts the server, and waits until it says that it's ready.
pub fn start(more_settings: [exec.EnvVar] = []) -> exec.Child {
  program = settings.program("PROGRAM") else panic("PROGRAM isn't set")
  options = exec.Start {
    output: :pipe,
    error: :inherit,
    settings: [
      exec.EnvVar { name: "ADMIN_NAME", value: "admin" },
      exec.EnvVar { name: "ADMIN_PASSWORD", value: "the admin password" },
    ] + more_settings,
    overrides: exec.any_environment(),
  }

  :started(server) = exec.start(program, options) else panic("the server didn't start")
  if Exec.stream(server, :output)?.next() is none { panic("the server didn't start") }
  server
}

pub fn client(token: Text? = none) -> web.Client {
  url = settings.url("URL") else panic("URL isn't set")
  var api = web.Client { site: web.site(url) }
  if token is some(secret) { api.auth = web.bearer_from_secret(copy secret, url) }
  api
}

pub fn signed_in(path: Url, name: Str, password: Str) -> web.Client {
  login = json.object().put("name", name).put("password", password).finish()
  client(client().post_json<Session>(path, login).token)
}
