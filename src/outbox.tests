// Mail that the relay refuses for one address, gone@example.com, while it takes the rest.
import keys
import server/scenarios {
  Behavior, Checkpoint, TestClient, becomes_true, set_peer, set_peer_behavior, wait,
}
import ./route { Crossing }
import ./sample { ordinary }
import ./scene { add_planner, cancel, mails_to, plan, register_owner, skip, test_keys, with_server }

with scenarios
with Keys, keys.KeyChecks = test_keys()

table Rejection | code: Int {
  busy_mailbox  | 450
  full_mailbox  | 452
  unknown_user  | 550
  too_large     | 552
  bad_name      | 553
  policy        | 554
}

fn refuse_gone(rejection: Rejection) {
  set_peer_behavior("smtp", Behavior {
    response: :status(rejection.code),
    path: "gone@example.com",
  })
}

fn accept_gone() {
  set_peer_behavior("smtp", Behavior { path: "gone@example.com" })
}

test "refused requests hold up no later one, even when all their retries fall due together" {
  with_server(() => {
    (ann, gone, kent) = (add_planner("ann"), register_owner("gone"), register_owner("kent"))
    refuse_gone(:unknown_user)
    for _ in 0..100 { _ = plan(ann, [ordinary(gone, "Mill", 10)]) }
    for number in 1..=6 {
      if number == 4 { skip(6m) } else { wait(10s) }  // After the skip, they're all due again.
      _ = plan(ann, [ordinary(kent, "Ford", 10)])
      expect becomes_true(2s, () => mails_to("kent").size == number)
    }
  })
}

test "with every code, a refused request or report holds up neither kind, and isn't lost" {
  rejection = each(Rejection.all)
  is_report = each(false, true)
  with_server(() => {
    (ann, kent) = (add_planner("ann"), register_owner("kent"))
    sender = if is_report { add_planner("gone") } else { ann }
    route: List<Crossing> = if is_report {
      []
    } else {
      [ordinary(register_owner("gone"), "Mill", 10)]
    }

    refuse_gone(rejection)
    for _ in 0..50 { _ = plan(sender, route) }
    for number in 1..=4 {
      wait(5s)
      _ = plan(ann, [ordinary(kent, "Ford", 10)])
      _ = plan(ann, [])
      expect becomes_true(
        2s,
        () => mails_to("kent").size == number and mails_to("ann").size == number,
      )
    }

    accept_gone()
    skip(10m)
    expect becomes_true(1m, () => mails_to("gone").size == 50)
  })
}

test "mail goes at once from the middle of 400 refused ones, even after an outage, and they all follow" {
  set_time_limit(5m)
  is_after_outage = each(false, true)
  with_server(() => {
    (ann, gone, kent) = (add_planner("ann"), register_owner("gone"), register_owner("kent"))
    if is_after_outage { set_peer("smtp", :down) } else { refuse_gone(:unknown_user) }
    for id in 1..=401 {
      _ = plan(ann, [ordinary(if id == 201 { kent } else { gone }, "Mill", 10)])
    }

    if is_after_outage {
      wait(5s)
      set_peer("smtp", :ok)
      refuse_gone(:unknown_user)
    }

    expect becomes_true(10s, () => mails_to("kent").size == 1)
    wait(10s)
    accept_gone()
    skip(5m)
    expect becomes_true(1m, () => mails_to("gone").size == 400)

    // Notices have a queue of their own.
    refuse_gone(:unknown_user)
    for id in 1..=401 { _ = cancel(ann, id) }
    expect becomes_true(10s, () => mails_to("kent").size == 2)
  })
}

type Kind = request | notice | report
type Backlog = Int where 0 <= it <= 30

// A report goes to the planner, and the rest to the owner.
fn queue_mail(kind: Kind, planner: TestClient, owner_id: Int) {
  route: List<Crossing> = if kind == :report { [] } else { [ordinary(owner_id, "Mill", 10)] }
  id = plan(planner, route).int_at("id")
  if kind == :notice { _ = cancel(planner, id) }
}

fn tries_at_gone() -> Int { Checkpoint {}.outgoing_calls("RCPT gone@example.com").size }

test "any kind of mail goes from any place among refused ones, which are logged and wait five minutes" (
  kind: Kind,
  rejection: Rejection,
  ahead: Backlog,
  behind: Backlog,
) {
  set_time_limit(5m)
  with_server(() => {
    (gone, kent) = (register_owner("gone"), register_owner("kent"))
    (ann, unlucky) = (add_planner("ann"), add_planner("gone"))
    sender = if kind == :report { unlucky } else { ann }
    refuse_gone(rejection)
    for _ in 0..=ahead { queue_mail(kind, sender, gone) }
    queue_mail(kind, ann, kent)
    for _ in 0..behind { queue_mail(kind, sender, gone) }
    (to, subject) = match kind {
      :request => ("kent", "Consent requested")
      :notice => ("kent", "Cancelled")
      :report => ("ann", "Cleared")
    }

    wait(2s)
    expect mails_to(to).any(mail => mail.header("subject").starts_with(subject))

    expect Checkpoint {}.was_logged("{rejection.code} at recipients")
    tries = tries_at_gone()
    skip(290s)
    expect tries_at_gone() == tries
    skip(10s)
    expect tries_at_gone() == tries + ahead + 1 + behind
  })
}
