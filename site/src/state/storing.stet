// What the barn and the list of tunes share. Each keeps a record for every item, so that two tabs
// can't overwrite each other's, and one that's damaged doesn't take the rest with it.
//
// `storage.records` lists an item before it's stored, and doesn't say which of its saves has
// failed. So both write a new record's file first. If that works they set the record as well,
// because `storage.records` only hears of the files that other tabs write.
//
// They differ in what they make of a refusal: a refused can isn't listed, and a refused tune is.
import browser
import json { Json }
import storage

// What a list has to say about itself, besides its rows.
pub data Standing { is_unavailable: Bool, unreadable_count: Int, is_known_empty: Bool }

pub fn standing_of<T: Json + Copy + Owned>(
  records: storage.records<T>,
  has_rows: Bool,
) -> Standing {
  is_all_read = records.unreadable.is_empty() and not (records.is_loading or records.is_unavailable)
  Standing {
    is_unavailable: records.is_unavailable,
    unreadable_count: records.unreadable.size,
    is_known_empty: is_all_read and not has_rows,
  }
}

// Returns whether the browser stored it. `folder` is the name that `storage.records` was given.
pub fn write_file<T: Json>(folder: Str, id: Str, item: T) -> Bool {
  await Storage.set_file(path_of(folder, id), File([json.encode(item)], "record.json"))
}

pub fn has_file(folder: Str, id: Str) -> Bool {
  await Storage.get_file(path_of(folder, id)) is :found(_)
}

pub fn erase_file(folder: Str, id: Str) { _ = await Storage.set_file(path_of(folder, id), none) }

fn path_of(folder: Str, id: Str) -> Text { "{folder}/{id}" }
