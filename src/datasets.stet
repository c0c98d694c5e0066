// A dataset is a name for a series of tables, each of which replaces the one before.
import error
import json { Json }
import sql { Row }
import server/db { Tx }
import server/http { Created, SignedIn }
import server/row_ids { Id }
import server/verbs { Verbs }
import ./access { Datasets }

pub fn add_routes(edit router: http.Router<Text>) { router.change("POST /datasets", add_dataset) }

type Name = Text where 1 <= it.char_count() <= 200

data NewDataset is Json { name: Name }
data Dataset is Json, Row { id: Id<Datasets>, name: Text }

fn add_dataset(caller: SignedIn<Text>, edit tx: Tx, new: NewDataset) -> Created<Dataset> {
  added = tx.execute_one<Dataset>("""
    insert into {access.datasets(caller)} (name) values ({new.name})
    on conflict (name) do nothing returning *
    """)
  Created(added else fail error.conflict("Another dataset has that name.", code: "name_taken"))
}
