// A dataset is a name for a series of tables, each of which replaces the one before.
import error
import json { Json }
import sql { Row }
import server/db { Page, Tx }
import server/http { Created }
import server/owned
import server/row_ids { Id }
import server/verbs { Verbs }
import ./access { Datasets, Identity, Reader, Writer }

pub fn add_routes(edit router: http.Router<Identity>) {
  router.change("POST /datasets", add_dataset)
  router.read("GET /datasets", list_datasets)
  router.change("DELETE /datasets/:id", delete_dataset)
}

type Name = Text where 1 <= it.char_count() <= 200

data NewDataset is Json { name: Name }
data Dataset is Json, Row { id: Id<Datasets>, name: Text }

fn add_dataset(user: Writer, edit tx: Tx, new: NewDataset) -> Created<Dataset> {
  added = tx.execute_one<Dataset>("""
    insert into {access.datasets_to_change(user)} (name) values ({new.name})
    on conflict (name) do nothing returning *
    """)
  Created(added else fail error.conflict("Another dataset has that name.", code: "name_taken"))
}

fn list_datasets(caller: Reader, paging: owned.Wanted<100>) -> Page<Dataset> {
  db.page<Dataset>(access.datasets(caller), "id", paging.page())
}

fn delete_dataset(user: Writer, edit tx: Tx, id: Int) {
  tables = access.data_tables(user.caller)
  if tx.one<Int>("select id from {tables} where dataset_id = {id} limit 1") is not none {
    fail error.conflict("The dataset still has tables.", code: "dataset_in_use")
  }

  tx.must_change("delete from {access.datasets_to_change(user)} where id = {id}")
}

// Fails with 404 if there's no such dataset.
pub fn check_exists(caller: Reader, edit tx: Tx, id: Int) {
  _ = error.found(tx.find<Dataset>(access.datasets(caller), id))
}
