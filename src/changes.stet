// Which rows a change has touched.
import server/store { Indexes, Place, SavedKey, Table }

// Returns the key of each row that was added, edited or removed since `before`, which has to be
// from earlier in the same change.
pub fn changed_keys<K: SavedKey + Key, V: Copy + Owned + Equal, In: Place<V>, By: Indexes<K, V>>(
  table: Table<K, V, In, By>,
  before: Table<K, V, In, By>,
) -> Set<K> {
  claim if table.has_same_origin(before) {
    every key: K {
      result.has(key) or identical(table.row(key), before.row(key))
    }
  }

  var keys = Set<K>()
  _ = table.all_changes(before, (key, _, _) => {
    _ = keys.add(key)
    true
  })

  // A proof knows what `all_changes` returns, but not which rows it visits.
  if not table.all_changes(before, (key, _, _) => keys.has(key)) { panic("each change is visited") }
  keys
}
