// Changes an owner's address at random while its bridge is being asked about, and judges the
// movement by what really reached each mailbox and came back from it.
import keys
import server/scenarios { anonymous }
import ./consent { Choice }
import ./sample { ordinary }
import ./scene {
  add_planner, answer, finish_jobs, link_in, mails_to, plan, readdress, register_owner, reroute,
  skip, test_keys, with_server,
}

with scenarios
with Keys, keys.KeyChecks = test_keys()

type Mailbox = kent | typo | depot
type Load = Int where 1 <= it <= 3
type MailsAgo = Int where 0 <= it <= 2

type Step =
  | relocate_to(Mailbox)
  | correct_to(Mailbox)
  | load(Load)
  | reply(MailsAgo, Choice)
  | wait_out

type Steps = List<Step> where it.size <= 10

data Mail { mailbox: Mailbox, link: Text, is_misdirected: Bool = false, is_overdue: Bool = false }
data Said { by_mail: Int, choice: Choice }
data History { mails: List<Mail> = [], answers: List<Said> = [] }

fn History.collect_mail(edit self) {
  finish_jobs()
  for mailbox in Mailbox.all {
    known = @mails.count(mail => mail.mailbox == mailbox)
    for sent in mails_to(mailbox.name)[known..] {
      @mails.push(Mail { mailbox, link: link_in(sent) })
    }
  }
}

fn History.expect_fair(self, shown: Str) {
  for mail in @mails {
    expect anonymous().get(mail.link).status() == if mail.is_misdirected { 404 } else { 200 }
  }

  latest = @mails[@mails.size - 1]
  owners_word = @answers.last_where(said => not @mails[said.by_mail].is_misdirected)
  expect not latest.is_misdirected
  if shown == "yes" {
    expect owners_word == Said { by_mail: @mails.size - 1, choice: :yes }
  }

  if shown == "silence" {
    expect latest.is_overdue and @answers.all(said => said.choice == :yes)
  }

  if owners_word?.choice == :no { expect shown == "no" }

  // The owner is told of any refusal that stands, and never of an answer as theirs that wasn't.
  page = anonymous().get(latest.link)
  if page.contains("You have consented") { expect owners_word?.choice == :yes }
  expect page.contains("stands until you say yes") == (shown == "no")
}

test "no mailbox that was called wrong has a say, and no other loses its own" (steps: Steps) {
  set_time_limit(5m)
  with_server(() => {
    (ann, kent) = (add_planner("ann"), register_owner("typo"))
    _ = plan(ann, [ordinary(kent, "Ford", 2)])
    var on_file = Mailbox.typo, history = History {}
    history.collect_mail()
    for step in steps {
      match step {
        :relocate_to(mailbox) => {
          _ = readdress(kent, mailbox.name, was_wrong: false)
          on_file = mailbox
        }
        :correct_to(mailbox) => if readdress(kent, mailbox.name, was_wrong: true).status() == 200 {
          for edit mail in history.mails {
            if mail.mailbox == on_file { mail.is_misdirected = true }
          }

          on_file = mailbox
        }
        :load(load) => _ = reroute(ann, 1, [ordinary(kent, "Ford", load)])
        :reply(ago, choice) => {
          by_mail = max(history.mails.size - 1 - ago, 0)
          receipt = answer(history.mails[by_mail].link, "Ford={choice.name}")
          if receipt.status() == 200 and not receipt.contains("not recorded") {
            history.answers.push(Said { by_mail, choice })
          }
        }
        :wait_out => {
          skip(120h)
          for edit mail in history.mails { mail.is_overdue = true }
        }
      }

      history.collect_mail()
      history.expect_fair(ann.get("/movements/1").text_at("route.0.answer"))
    }
  })
}
