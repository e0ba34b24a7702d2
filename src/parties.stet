// The two sides of a mail to an owner.
import sql { Row }
import server/auth
import ./access

pub data Parties is Row { planner_name: Text, owner_name: Text }

pub fn query(planner: auth.Owner, owner_id: Int) -> sql.Statement<Parties> {
  """
    select (select name from {access.own_account(planner)}) as planner_name, name as owner_name
    from {access.owners()} where id = {owner_id}
    """
}
