// An admin manages accounts and their tokens.
import server/scenarios { anonymous }
import ../main { with_server }
import ./calls { add_account, admin }
import ./stored { is_accepted }

with main

test "only an admin manages accounts, and a new token ends the last one" {
  with_server(() => {
    (ann, cy) = (add_account("ann", :presenter), add_account("cy", :curator))
    expect anonymous().post("/accounts/2/token", "").status() == 401
    for client in [ann, cy] {
      expect client.post("/accounts", `{"name":"eve","role":"admin"}`).status() == 403
      expect client.post("/accounts/2/token", "").status() == 403
    }

    expect admin().post("/accounts/2/token", "").status() == 201
    expect ann.post("/accounts/2/token", "").status() == 401
  })
}

test "the first admin has no token but the one in the setting" {
  with_server(() => {
    for client in [admin(), add_account("eve", :admin)] {
      reply = client.post("/accounts/1/token", "")
      expect reply.status() == 409 and reply.text_at("code") == "token_is_a_setting"
    }

    expect admin().get("/master").status() == 200
    expect not is_accepted("update account set token_hash = 'x' where id = 1")
  })
}
