import keys
import server/scenarios { Behavior, becomes_true, set_peer_behavior, wait }
import ./sample { ordinary }
import ./scene { add_planner, mails_to, plan, register_owner, test_keys, with_server }

with scenarios
with Keys, keys.KeyChecks = test_keys()

test "requests to an address that the relay refuses don't hold up another owner's" {
  with_server(() => {
    (ann, gone, kent) = (add_planner("ann"), register_owner("gone"), register_owner("kent"))
    set_peer_behavior("smtp", Behavior { response: :status(550), path: "gone@example.com" })
    for _ in 0..100 { _ = plan(ann, [ordinary(gone, "Mill", 10)]) }
    for number in 1..=6 {
      wait(10s)
      _ = plan(ann, [ordinary(kent, "Ford", 10)])
      expect becomes_true(2s, () => mails_to("kent").size == number)
    }
  })
}
