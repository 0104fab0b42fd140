// A search for just "Out of Tank A". The table matches each word by itself, so it would also find
// what's out of Tank B, which has an "a" in it.
import extra/data_table { Query }
import ../../src/progress { ObjectSummary }
import ./object_table { Row, out_of_text }

// The rows to give the table. Any other search is left to it.
pub fn rows_to_search(objects: [ObjectSummary], query: Query) -> List<Row> {
  (rows, asked_for) = (objects.map(object => Row(object)), tanks_asked_for(objects, query))
  if asked_for.is_empty() { return rows }
  rows.filter(row => row.object.lifted_from_name is some(name) and asked_for.has(name))
}

// This may give several names, since a search's words leave out accents and repeats.
fn tanks_asked_for(objects: [ObjectSummary], query: Query) -> List<Text> {
  lifted_from = objects.filter_map(object => object.lifted_from_name)

  // Once all of Tank A's objects are back, only these still have its name. Without them, the search
  // would go by words again, and list what's out of Tank B, ready to be chosen.
  holding = objects.filter_map(object => object.tank?.name)

  words = query.search_words()
  Set.of(lifted_from + holding)
    .into_list()
    .filter(name => Query { search: out_of_text(name) }.search_words() == words)
}
