// A request meets crashes, lost replies and other faults.
import ../main { with_server }
import ./calls {
  add_account, call_it_prospect, create_demo, delete_all, keys_in, listing, pin, preview, reset,
  restore,
}
import ./replies { listed }
import ./setup { set_up_demo, set_up_stories }
import ./stored { everything_in_demos }

with main

test "a reset that meets a failure is done whole or not at all" {
  set_time_limit(5m)
  with_server(() => {
    (_, ann, demo) = set_up_demo(["dispute"])
    expect ann.patch("{demo}/records/order-1", `{"notes":"pinned"}`).status() == 204
    expect pin(ann, demo, "order-1").status() == 204
    fresh = ann.get("{demo}/records").body
    expect ann.patch("{demo}/records/invoice-1", `{"notes":"loose"}`).status() == 204
    delete_all(ann, demo, ["case-1"])
    edited = ann.get("{demo}/records").body

    reply = simulate(() => reset(ann, demo))
    after = ann.get("{demo}/records").body
    expect after == fresh or (after == edited and reply.end is not :status(200))
  })
}

test "a change that meets a failure is done whole or not at all, and a preview never is" {
  set_time_limit(5m)
  is_preview = each(false, true)
  with_server(() => {
    (_, ann, demo) = set_up_demo(["dispute"], 6)
    (body, before) = (listing(["soon"], 3), everything_in_demos())
    reply =
      simulate(() => if is_preview { preview(ann, demo, body) } else { ann.patch(demo, body) })
    if everything_in_demos() == before {
      expect is_preview or reply.end is not :status(200)
    } else {
      expect not is_preview
      after = ann.get(demo)
      expect after.int_at("size_limit") == 3 and listed(after, "stories", "name") == "soon"
      expect keys_in(ann, demo) == "customer-acme invoice-2 order-2"
    }
  })
}

test "a restore that meets a failure is done whole or not at all" {
  set_time_limit(5m)
  with_server(() => {
    (_, ann, demo) = set_up_demo(["dispute", "soon"], 10)
    call_it_prospect(ann, demo)
    whole = everything_in_demos()
    delete_all(ann, demo, ["case-1"])
    before = everything_in_demos()

    reply = simulate(() => restore(ann, demo, "case-1"))
    after = everything_in_demos()
    expect after == whole or (after == before and reply.end is not :status(200))
  })
}

test "a retry doesn't make a second demo, even if a reply is lost" {
  set_time_limit(2m)
  with_server(() => {
    _ = set_up_stories()
    ann = add_account("ann", :presenter).with_header("idempotency-key", "k")
    _ = simulate(only: [:lost_reply], () => create_demo(ann, ["dispute"]))
    expect create_demo(ann, ["dispute"]).status() == 201
    expect ann.get("/demos").int_at("items.size") == 1
  })
}
