// Signing up, changing a password, and disabling an account.
import tasks
import server/scenarios { anonymous, as_user }
import /src/main { with_server }
import /src/samples { of_barge }
import ./team {
  change_password, disable, enable, log_in, new_job, open_job, restart, sign_up, surveyed,
  try_log_in,
}

fn restart_with_clerk(name: Str) {
  restart(["CLERK_NAME={name}", "CLERK_PASSWORD={name} password"])
}

test "an email address can't be an account's name" with scenarios {
  with_server(() => {
    reply = anonymous().post("/join", `{"name":"sam@example.com","password":"a long password"}`)
    expect reply.status() == 400 and reply.text_at("error") == "bad_name"
  })
}

test "a new password ends the old one and its tokens, and a refused one changes nothing"
    with scenarios {
  with_server(() => {
    team = open_job("sam")
    earlier = [team.officer, log_in("sam-mate")]
    expect change_password(anonymous(), "sam-mate password", "a-new-secret").status() == 401
    expect change_password(team.officer, "a wrong guess", "a-new-secret").status() == 403
    for weak in ["short", "password"] {
      expect anonymous().post("/join", "name=kim&password={weak}", :form).status() == 400
      expect change_password(team.officer, "sam-mate password", weak).status() == 400
    }

    for client in earlier { expect client.get(team.job).status() == 200 }
    expect try_log_in("sam-mate", "a-new-secret").status() == 401

    changed = change_password(team.officer, "sam-mate password", "a-new-secret")
    expect changed.status() == 200 and changed.text_at("token") != ""
    if each(false, true) { restart() }

    for client in earlier { expect client.get(team.job).status() == 401 }
    expect as_user("sam-mate").with_login(changed).get(team.job).status() == 200
    expect team.surveyor.get(team.job).status() == 200
    expect try_log_in("sam-mate", "sam-mate+password").status() == 401
    expect try_log_in("sam-mate", "a-new-secret").status() == 200
  })
}

test "a login with the old password that races with its change doesn't outlive it" with scenarios {
  with_server(() => {
    sam = sign_up("sam")
    (changed, login) = simulate(
      only: [],
      () => tasks.all(
        () => change_password(sam, "sam password", "a-new-secret"),
        () => try_log_in("sam", "sam+password"),
      ),
    )

    expect changed.status() == 200
    expect login.status() == 401 or as_user("thief").with_login(login).get("/jobs").status() == 401
  })
}

test "a disabled officer is shut out until she's enabled, and her answer stands" with scenarios {
  with_server(() => {
    team = surveyed(of_barge)
    team.agree()
    (job, history) = (team.clerk.get(team.job).body, team.history().body)
    for _ in 0..2 { expect disable(team.clerk, "sam-mate").status() == 200 }
    if each(false, true) { restart() }

    expect team.officer.get(team.job).status() == 401
    expect team.dispute(team.officer, 19, "Too light.").status() == 401
    expect change_password(team.officer, "sam-mate password", "a-new-secret").status() == 401
    expect try_log_in("sam-mate", "sam-mate+password").status() == 403
    expect anonymous().post("/join", "name=sam-mate&password=sam-mate+password", :form).status()
      == 409
    expect team.clerk.get(team.job).body == job
    expect team.history().body == history

    expect enable(team.clerk, "sam-mate").status() == 200
    officer = log_in("sam-mate")
    expect enable(team.clerk, "sam-mate").status() == 200
    expect officer.get(team.job).body == job and team.officer.get(team.job).status() == 401
  })
}

test "only a clerk disables or enables an account, and not their own" with scenarios {
  with_server(() => {
    team = open_job("sam")
    for path in ["/accounts/disable", "/accounts/enable"] {
      expect anonymous().post(path, "name=sam-mate", :form).status() == 401
      for name in ["sam", "sam-mate", "nobody"] {
        expect team.surveyor.post(path, "name={name}", :form).status() == 403
      }

      for name in ["clerk", "CLERK"] {
        expect team.clerk.post(path, "name={name}", :form).status() == 409
      }

      expect team.clerk.post(path, "name=nobody", :form).status() == 404
    }

    for client in [team.clerk, team.surveyor, team.officer] {
      expect client.get(team.job).status() == 200
    }
  })
}

test "a new job can't name a disabled account" with scenarios {
  with_server(() => {
    clerk = open_job("sam").clerk
    terms = new_job(clerk.get("/ships").text_at("items.0.id"), "sam", "sam-mate")
    for (name, field) in [("sam", "surveyor"), ("sam-mate", "officer")] {
      _ = disable(clerk, name)
      refusal = clerk.post("/jobs", terms)
      expect refusal.status() == 400 and refusal.text_at("field") == field
      _ = enable(clerk, name)
      expect clerk.post("/jobs", terms).status() == 201
    }
  })
}

test "a disabled clerk stays so when the server is started with their name and password"
    with scenarios {
  with_server(() => {
    name = each("carol", "carol@example.com")
    restart_with_clerk(name)
    carol = log_in(name)
    expect carol.get("/ships").status() == 200
    expect disable(log_in("clerk"), name).status() == 200

    restart_with_clerk(name)
    expect carol.get("/jobs").status() == 401 and enable(carol, name).status() == 401
    expect try_log_in(name, "{name}+password").status() == 403
  })
}

test "if two clerks disable each other at once, one is left" with scenarios {
  with_server(() => {
    restart_with_clerk("carol")
    names = ["clerk", "carol"]
    clerks = names.map(name => log_in(name))
    replies = simulate(only: [], () => tasks.map_index(2, i => disable(clerks[i], names[1 - i])))
    expect replies.count(reply => reply.status() == 200) == 1
    expect clerks.count(clerk => clerk.get("/ships").status() == 200) == 1
  })
}

test "a login that races with disabling leaves no token, even once it's enabled" with scenarios {
  with_server(() => {
    clerk = log_in("clerk")
    _ = sign_up("sam")
    (disabled, login) = simulate(
      only: [],
      () => tasks.all(() => disable(clerk, "sam"), () => try_log_in("sam", "sam+password")),
    )
    expect disabled.status() == 200 and enable(clerk, "sam").status() == 200
    expect login.status() == 403 or as_user("sam").with_login(login).get("/jobs").status() == 401
  })
}
