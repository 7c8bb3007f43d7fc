// Accounts, their tokens and their roles.
import /src/main { add_account, admin, with_server, with_token }
import ./helpers/site_api { post_site }

with main

test "only admins hand out tokens, and a new token ends the last one" {
  with_server(() => {
    olu = add_account("olu", :operator)
    expect olu.post("/accounts", `{"name":"eve","role":"admin"}`).status() == 403
    expect olu.post("/accounts/1/token", "").status() == 403
    expect post_site("Ridge", client: olu).status() == 201

    expect admin().post("/accounts/2/token", "").status() == 201
    expect post_site("Ford", client: olu).status() == 401
  })
}

test "a repeat under one idempotency key makes another token, and ADMIN_TOKEN outlasts both" {
  with_server(() => {
    keyed = admin().with_header("idempotency-key", "k")
    first = with_token("first", keyed.post("/accounts/1/token", "").text_at("token"))
    second = with_token("second", keyed.post("/accounts/1/token", "").text_at("token"))
    expect [first, second, admin()].map(client => client.get("/sites").status()) == [401, 200, 200]
  })
}

test "a driver can't do an operator's work" {
  with_server(() => {
    dee = add_account("dee", :driver)
    expect post_site("Ridge", client: dee).status() == 403
    expect dee.patch("/sites/1", "\{}").status() == 403
    expect dee.put("/sites/1/relays", "\{}").status() == 403
    expect dee.post("/tankers", "\{}").status() == 403
    expect dee.patch("/tankers/1", "\{}").status() == 403
    expect dee.post("/plans", "\{}").status() == 403
    expect dee.post("/grid", "\{}").status() == 403
    expect dee.post("/sites/1/logs", "\{}").status() == 403
    expect dee.delete("/sites/1/logs/1").status() == 403
  })
}
