// Whether another worker already has a name. That's checked twice, by different rules. The hall
// checks every change, saved ones included, so its rule can't become any stricter than the first
// version's. Today's rule is only for what's typed into a form.
//
// In both, `id` is the worker who is being edited, or none for a newcomer.
import unicode
import ./spelling { is_alike, key_of }
import ./terms { WorkerId }
import ./worker { Worker }

// The hall's rule. Case doesn't count, but spacing and the kind of i do.
pub fn is_taken_as_saved(workers: [Worker], name: Str, id: WorkerId?) -> Bool {
  key = unicode.name_key(name)
  at = workers.find_where(worker => unicode.name_key(worker.profile.name) == key) else return false
  WorkerId(at) != id
}

// Today's rule, in which none of those count. Two saved names can be alike by it, so a name that's
// left as it is always passes.
pub fn is_taken_as_typed(workers: [Worker], name: Str, id: WorkerId?) -> Bool {
  if id is some(edited) and workers[Int(edited)].profile.name == name { return false }
  key = key_of(name)
  for at, worker in workers {
    if WorkerId(at) != id and is_alike(key_of(worker.profile.name), key) { return true }
  }

  false
}
