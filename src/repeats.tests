// A write that's repeated under its idempotency key. test/repeats.py has the largest replies.
import server/scenarios
import ./shop { add_attribute, add_category, choice_of, manager, try_attach, with_server }

with scenarios

test "a repeated write gets the first reply, though that's over 1 MiB" {
  with_server(() => {
    add_category("root", none)
    kind = choice_of(List.filled_by(1_000, i => i.zero_pad(20)))
    for i in 0..50 {
      add_attribute("a{i}", kind)
      expect try_attach("root", "a{i}").status() == 204
    }

    retrier = manager().with_header("idempotency-key", "once")
    body = `{"key":"child","name":"Child","parent":"root"}`
    first = retrier.post("/categories", body)
    again = retrier.post("/categories", body)
    expect first.status() == 201 and first.body.size > 1 << 20
    expect again.status() == 201 and again.body == first.body
    expect manager().get("/categories/root").json_at("children") == `["child"]`
  })
}
