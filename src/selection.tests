import json
import ./definition { Definition }

test "`only` shows just the rows that it lists, and `except` all the others" {
  (rows, shown) = each(
    (`"all"`, "North South All"),
    (`{"only":["All","North"]}`, "North All"),
    (`{"only":[]}`, ""),
    (`{"except":["All","North"]}`, "South"),
    (`{"except":[]}`, "North South All"),
  )
  chart = json.decode<Definition>(`{"kind":"bar","series":["Rate"],"rows":` + rows + "}")
  expect "North South All".words().filter(key => chart.rows.has(key)).join(" ") == shown
}
