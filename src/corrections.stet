// Undoes what came of mailing an owner at an address that staff have called wrong.
import server/db { Tx }
import server/http { Staff }
import server/row
import ./access
import ./fields
import ./movement { Misdirected }
import ./requests { SavedRequest }
import ./store

// Call this with the owner's row locked, so that no more mail can set out for the address. It
// returns nothing, since staff may not learn of the movements.
pub fn undo_mail_to(staff: Staff<Text>, edit tx: Tx, owner_id: Int, address: Str) {
  claim if succeeds {
    any end_links(_, _, whose, to) returned affected {
      whose == owner_id and to == address and every each in affected {
        any store.update(_, _, id, event) returned _ {
          id == each.movement_id and event == :address_corrected(each.wrong)
        }
      }
    }
  }

  affected = end_links(staff, edit tx, owner_id, address)
  for at, each in affected {
    invariant every done in affected[..at] {
      any store.update(_, _, id, event) returned _ {
        id == done.movement_id and event == :address_corrected(done.wrong)
      }
    }

    planner = row.required(access.planner_of_movement(edit tx, each.movement_id))
    store.update(edit tx, planner, each.movement_id, :address_corrected(each.wrong))
  }
}

data Affected { movement_id: Int, wrong: Misdirected }

// Returns the movements in the order of their ids, so that two corrections lock them in one order.
fn end_links(staff: Staff<Text>, edit tx: Tx, owner_id: Int, address: Str) -> List<Affected> {
  ended = tx.execute_all<SavedRequest>("""
    update {access.requests_for_staff(staff)} set link_hash = null
    where owner_id = {owner_id} and {fields.mailbox_of(address)} = any(sent_to)
      and link_hash is not null
    returning *
    """)

  affected = ended.group_by(saved => saved.movement_id).map((movement_id, its) => Affected {
    movement_id,
    wrong: Misdirected { owner_id, versions: its.map(saved => saved.request.version) },
  })

  affected.sorted_by(each => each.movement_id)
}
