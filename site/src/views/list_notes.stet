// The notes beside the heading of the barn or of the tunes.
import ../state/storing { Standing }

// `one` and `many` are what the list's items are called, and `children` is for when it has none.
pub view ListNotes(standing: Standing, list: Str, one: Str, many: Str, children: view()) {
  if standing.is_known_empty { <small>children()</small> }
  if standing.is_unavailable {
    <small>"This browser wouldn't open {list}, so {many} may be missing."</small>
  }
  if standing.unreadable_count > 0 {
    <small>"{standing.unreadable_count.with_noun(one, many)} couldn't be read."</small>
  }
}
